import ./card_helpers { listed }

test "the list adds up each ingredient, however it's spelled" {
  expect listed(4, "[1 egg] [1 kg Flour] [salt] [2 Eggs] [250 g flour] [salt]")
    == ["3 eggs", "1.25 kg Flour", "salt"]
  expect listed(8, "[1 tsp salt, fixed] [1 tsp salt]") == ["3 tsp salt"]
}

test "weights, volumes and counts are listed side by side, and never added" {
  expect listed(4, "[100 g butter] [1 egg] [1 tbsp butter] [1 stick butter] [butter] [20 g butter]")
    == ["120 g butter", "1 tbsp butter", "1 stick butter", "butter", "1 egg"]
}
