# Paper Jam Recovery Spool

A TCP print spool that lays pages onto sheets, and works out what to discard and resend after a jam.
