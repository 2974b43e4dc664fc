// Everyone who comes to the green, the color of their ribbons, and the months that they stay.
import ./calendar { Month }
import ./crayons { Crayon }

pub table Who | title: Str     | ribbon: Crayon | arrives: Month | leaves: Month {
  grandmother | "Grandmother"  | :purple        | :june          | :may
  postman     | "Postman"      | :blue          | :june          | :may
  geese       | "Geese"        | :orange        | :june          | :may
  dog         | "Dog"          | :red           | :june          | :may
  first_wed   | "Newlywed"     | :pink          | :june          | :june
  second_wed  | "Newlywed"     | :sky           | :june          | :june
  tuba        | "Tuba player"  | :gold          | :may           | :june
  vicar       | "Vicar"        | :lilac         | :april         | :june
  sunflowers  | "Sunflowers"   | :yellow        | :july          | :october
  girl        | "Balloon girl" | :red           | :july          | :september
  cow         | "Cow"          | :pink          | :august        | :november
  scarecrow   | "Scarecrow"    | :gold          | :october       | :november
  hedgehog    | "Hedgehog"     | :lime          | :october       | :november
  fir         | "Fir tree"     | :pine          | :december      | :january
  snowman     | "Snowman"      | :sky           | :december      | :march
  sheep       | "Sheep"        | :pink          | :february      | :may
  hare        | "Hare"         | :lime          | :march         | :may
  cyclist     | "Cyclist"      | :teal          | :april         | :may
  sun         | "Sun"          | :yellow        | :june          | :may
  moon        | "Moon"         | :cream         | :june          | :may
}

// Whoever has no suit wears a gown.
pub table Sweetheart | title: Str | skin: Crayon | hair: Crayon | suit: Crayon? {
  mabel              | "Mabel"    | :peach       | :orange      | none
  arthur             | "Arthur"   | :peach       | :brown       | :slate
  priya              | "Priya"    | :tan         | :black       | none
  kofi               | "Kofi"     | :cocoa       | :black       | :teal
  nell               | "Nell"     | :peach       | :gold        | none
  dev                | "Dev"      | :tan         | :black       | :navy
  ada                | "Ada"      | :cocoa       | :black       | none
  wilf               | "Wilf"     | :peach       | :gray        | :pine
  mei                | "Mei"      | :cream       | :black       | none
  tomas              | "Tomas"    | :tan         | :brown       | :purple
  hattie             | "Hattie"   | :peach       | :gray        | none
  fergus             | "Fergus"   | :peach       | :red         | :blue
}

// Whose go it is. The newlyweds are different people each year, so they have a sweetheart too.
pub data Entrant { who: Who, sweetheart: Sweetheart? = none }

pub fn Entrant.title(self) -> Text { @sweetheart?.title else @who.title }

pub fn Who.is_here_in(self, month: Month) -> Bool {
  (Int(month) - Int(@arrives)).floor_mod(12) <= (Int(@leaves) - Int(@arrives)).floor_mod(12)
}

pub fn Who.lives_in_the_sky(self) -> Bool { self is :sun | :moon }

// Creepers get under by growing or melting. They're creepers at any pace, even in a dash.
pub fn Who.is_a_creeper(self) -> Bool { self is :sunflowers | :snowman }

pub fn Who.can_scheme(self) -> Bool { self != :grandmother and not @is_a_creeper() }

test "a stay can run over into the next year" {
  expect Month.all.filter(month => Who.vicar.is_here_in(month)) == [Month.june, :april, :may]
  expect Month.all.all(month => Who.grandmother.is_here_in(month))
}
