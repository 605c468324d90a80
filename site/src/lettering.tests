test "a long name is cut short, rather than squeezed until it can't be read" {
  label = label_at("Kapel van Onze-Lieve-Vrouw", :strong, Point { x: 0.0, y: 0.0 }, 70.0)
  expect label.text == "Kapel van O…" and label.rect.width == 70.0
}
