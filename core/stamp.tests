import ./store { Form }

test "a stamp depends on which player has each option" {
  ids: List<u32> = [0, 1, 2]
  stamps = [0, 1, 2, 3].map(cut => after(0, :form(Form { left: ids[..cut], right: ids[cut..] })))
  expect Set.of(stamps).size == 4
}
