// Everyone who comes to the green, the color of their ribbons, and the months that they stay.
import ./calendar { Month }
import ./crayons { Crayon }

pub table Who | title: Str     | ribbon: Crayon | arrives: Month | leaves: Month {
  grandmother | "Grandmother"  | :purple        | :june          | :may
  postman     | "Postman"      | :blue          | :june          | :may
  geese       | "Geese"        | :orange        | :june          | :may
  dog         | "Dog"          | :red           | :june          | :may
  first_wed   | "Newlywed"     | :pink          | :june          | :june
  second_wed  | "Newlywed"     | :sky           | :june          | :june
  tuba        | "Tuba player"  | :gold          | :may           | :june
  vicar       | "Vicar"        | :lilac         | :april         | :june
  sunflowers  | "Sunflowers"   | :yellow        | :july          | :october
  girl        | "Balloon girl" | :red           | :july          | :september
  cow         | "Cow"          | :pink          | :august        | :november
  scarecrow   | "Scarecrow"    | :gold          | :october       | :november
  hedgehog    | "Hedgehog"     | :lime          | :october       | :november
  fir         | "Fir tree"     | :pine          | :december      | :january
  snowman     | "Snowman"      | :sky           | :december      | :march
  sheep       | "Sheep"        | :pink          | :february      | :may
  hare        | "Hare"         | :lime          | :march         | :may
  cyclist     | "Cyclist"      | :teal          | :april         | :may
  sun         | "Sun"          | :yellow        | :june          | :may
  moon        | "Moon"         | :cream         | :june          | :may
}

pub fn Who.is_here_in(self, month: Month) -> Bool {
  (Int(month) - Int(@arrives)).floor_mod(12) <= (Int(@leaves) - Int(@arrives)).floor_mod(12)
}

pub fn Who.lives_in_the_sky(self) -> Bool { self is :sun | :moon }

test "a stay can run over into the next year" {
  expect Month.all.filter(month => Who.vicar.is_here_in(month)) == [Month.june, :april, :may]
  expect Month.all.all(month => Who.grandmother.is_here_in(month))
}
