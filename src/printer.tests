test "a printer that an older build saved can repeat its last step, unless that was acknowledged" {
  var printer = Printer.new()
  _ = printer.take_side(1, :one_sided)
  if each(true, false) { printer.acknowledge(1) }

  saved = PrinterV1 { path: printer.path, steps: 1, last_side: Side { sheet: 1, face: :only } }
  expect Printer.upgrade(saved) == printer
}
