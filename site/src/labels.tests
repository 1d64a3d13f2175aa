test "a name takes its first free spot, and is only shortened or left out when it has to be" {
  var sheet = Sheet { bounds: Area { left: 0, top: 0, width: 150, height: 20 } }
  spots = [
    Spot { x: 100, y: 5, align: :end },
    Spot { x: 50, y: 15, align: :center },
    Spot { x: 100, y: 5, align: :start },
  ]
  var found = List<Area?>()
  for _ in 0..4 { found.push(sheet.place(spots, [100, 50], 10)?.area) }

  expect found == [
    some(Area { left: 0, top: 0, width: 100, height: 10 }),
    some(Area { left: 0, top: 10, width: 100, height: 10 }),
    some(Area { left: 100, top: 0, width: 50, height: 10 }),
    none,
  ]
}
