// People share these addresses, and their prizes are saved under them. So an address has to go on
// opening the beach that it opens today. If a row here fails, mend the code and not the row.
import test_tabs
import time { Date }
import ./grid { Spot, column_of, row_of }
import ./helpers/playing { description, open_beach }
import ./helpers/sketches { rows_of }
import ./places { Place }
import ./words

fn place_at(code: Str) -> Place { Place.from_code(code) else panic("no beach is at {code}") }

// The top left spot is a1, and the one to its right is b1.
fn square(spot: Spot) -> Text { "{Char("abcdefgh"[column_of(spot)])}{row_of(spot) + 1}" }

// The rows, then the steps to a wave, the waves and their reach, and then each shell and its dish.
fn beach_at(code: Str) -> Text {
  start = place_at(code).puzzle().start
  tide = "{start.tide.stride}/{start.tide.waves}/{start.tide.reach}"
  shells = start.shells.map(shell => {
    dish = shell.dish else panic("a shell has no dish")
    "{square(shell.spot)} {dish.shape.name} {square(dish.spot)}"
  })

  "{rows_of(start.labyrinth).join(" ")}, {tide}, {shells.join(", ")}"
}

test beach_at {
  "1"                       => "v<<< v^v^ @^<^, 3/1/4, c3 bowl c2"
  "2"                       => "v>@v >v^< ^>>^, 3/2/3, a2 bowl d1"
  "3"                       => ">>>@ ^>^< >^>^ ^<^<, 3/2/4, d3 bowl b3, a1 bowl a3"
  "4"                       => ">v<>v ^>>^v v>v@< >^>>^, 4/2/4, c1 bowl b3, e1 bowl a1"
  "5"                       => ">>>vv ^v<<v ^@v<v ^<<^<, 3/3/3, a3 bowl b4, b2 bowl e2"
  "6"                       => ">v>vv ^>^vv ^<<v@ >>^>^, 3/3/4, d1 bowl e2, a1 bowl c4, d3 bowl c1"
  "7"                       => ">@v< ^>>v ^<<<, 3/1/3, a2 saucer a3"
  "8"                       => ">v##v #v<v< >v<<^ ^@>>^, 3/2/3, d2 saucer a1"
  "9"                       => ">>v<# ^v<^< ^>vv@ ^#>>^, 3/2/4, b3 bowl d2, d4 saucer c4"
  "10"                      => "v#>>@ >>>^# ^<^^< >^^<v #^<^<, 3/3/3, b4 saucer a4, c3 saucer a3"
  "11"                      => "#>v<<< >@>v#^ ^^^>v^ #^<<<^, 2/5/2, e4 bowl f2, e3 saucer d2, b4 bowl d4"
  "12"                      => "v#v#v< >v<<<< ^v@#>v ^>^<<v #^^<<<, 5/2/6, e2 bowl a1, f3 bowl b5, b3 saucer a4"
  "13"                      => "v>>v<@ >^#>>^ ^<>^<^ v>>v>^ >^<>^#, 4/3/5, c5 bowl d3, f3 bowl b5, a3 bowl e5"
  "14"                      => ">>v##v v<v>vv v^>^@< v#^^<< >>>>^^, 3/3/4, a4 saucer f5, e5 saucer f3, c5 saucer f2"
  "15"                      => "v@<v<< >^^v^# #^<<^< v^v>^# >^>^<<, 3/4/4, e4 bowl f1, a1 bowl f3, b5 bowl d2, e1 bowl c1"
  "16"                      => "#@<>>>v >^^<^<v ^^#^<^v ^^<<^<< #>>^#^#, 4/3/5, e3 bowl g4, e4 saucer f4, a4 saucer c1"
  "17"                      => ">>v<v<< ^#@^v>v ^<#^<<< v^<<<v^ >>^#>>^, 3/4/4, d2 saucer c4, d3 bowl e3, e2 saucer e1, a1 bowl d1"
  "18"                      => ">>>v>>v ^v^>^v< v<#^#v^ v#v#>v# v<>@<v< >>^^<<^, 5/3/6, d6 bowl a3, g1 saucer c6, a5 bowl e5, g2 saucer g6"
  "2027-01-08"              => ">v<v#v v>>v#v >vv<#v v<>v<< @<<<>^, 3/3/4, a3 saucer a1, c4 bowl b3, d1 saucer a2"
  "2027-02-08"              => ">v<#>@ v<>>^^ v#>>^^ >>>^>^ ^#^^^<, 3/3/4, f2 saucer a1, d4 bowl c2, b2 saucer c1"
  "2028-01-08"              => "v#v<<v v#v>v< >@<#>v ^v^v<v ^>^<^<, 3/3/4, a2 saucer c2, a1 bowl b4, f3 saucer d1"
  "2028-02-29"              => ">v>>v< ^>^#>v ^<v<<< ^#>>@^ ^<<<#^, 3/3/4, f5 saucer c2, c4 bowl c5, e2 saucer a3"
  "0000-01-01"              => "#>v<<v >^v^^< v<<^<# >vvv^# >>@>^<, 3/3/4, d5 saucer c4, e1 bowl e5, b4 saucer e3"
  "9999-12-31"              => ">>>v<# v<<<<v >>v>^< >v@^#^ #>^<>^, 3/3/4, c3 saucer b2, a3 bowl b4, d4 saucer c5"
  "small-0"                 => "v>>v< >^>>v v<#v< @^<<^, 3/2/4, e2 bowl c2, b3 saucer b2"
  "small-2"                 => ">v#v< ^v>v^ v<^>@ >>^>^, 3/2/4, e2 bowl c3, d2 saucer e4"
  "medium-7"                => "v<##v< >v>>>v ^>@<v< ^<<<<^ ^<<<#^, 3/3/4, b1 saucer d3, b5 bowl c5, b3 saucer a4"
  "medium-999999"           => "v#>>v< v<#v<^ vv<<>^ >v^@^< #>>^>^, 3/3/4, a4 saucer d1, b5 bowl f1, c4 saucer e4"
  "large-12345"             => "vv<<#>v vvv#>^v vv<<<^v vv@<<<v >>^##^<, 3/4/4, a1 bowl f1, a5 saucer b4, d4 bowl d3, b1 saucer g3"
  "large-999999"            => "@#v<<<< ^<<<<^^ v^<^#^< >^<#>>^ ^<#>^<<, 3/4/4, b2 bowl d3, g5 saucer a3, a2 bowl f2, c1 saucer b4"
  "large-9007199254740993"  => ">v@<v<< ^>^^<v^ ^#^<#>^ #>v^<<^ >^>>^#^, 3/4/4, g5 bowl c3, d4 saucer b2, e5 bowl a1, g1 saucer c2"
  "large-72057594037927936" => "v<#>>>v v<<<#^v @>>^>^v ^^<#^<v #>^<<<<, 3/4/4, b1 bowl b2, e5 saucer a4, d1 bowl b5, b3 saucer b4"
}

// These are too long for the rows above.
test "made beaches open as they were made" {
  rhys = "made-79-BQQUAwQCBiI0AAATQUAAEjMAABAiEAARW0oLUmh5cydzINGA0LDQutGD0YjQutC4IDxiPiYMCwoCAQA"
  expect place_at(rhys).title() == "Rhys's ракушки <b>&"
  expect beach_at(rhys) == ">>v<# ^v<^< ^>vv@ ^#>>^, 3/2/4, b3 saucer c2, d4 bowl d2"
  slow = "made-74-BwYTBAIEDCM0NEAzM0MQIyBCEBMhQRAyIhFAIUFEQBFggepTaVEcU2xvdxIREhoSEwsKAgMEDA"
  expect beach_at(slow)
    == ">vv<v<< vvvv<v^ >v>@<>^ ^v>^<^^ v>>>^^< >^<^<<<, 4/3/2, "
      + "b3 saucer d3, a5 saucer b6, b1 saucer b3, c6 bowl e4"
}

test "no two days in over a year share a beach" {
  first = Date { year: 2027, month: 1, day: 1 }
  days = first.through(Date { year: 2028, month: 1, day: 31 })
  expect Set.of(days.map(day => beach_at("{day}"))).size == 396
}

test "every bit of a wild beach's seed changes it" {
  breadth = each("small", "medium", "large")
  seeds = [0] + List.filled_by(57, bit => 1 << bit)
  expect Set.of(seeds.map(seed => beach_at("{breadth}-{seed}"))).size == 58
}

// The page runs as JavaScript, whose own numbers can't hold the last of these seeds.
test "the page opens the same beaches as these tests do" with test_tabs {
  code = each("18", "2028-02-29", "small-2", "medium-999999", "large-9007199254740993")
  expect description(open_beach("/?beach={code}"))
    == words.description(place_at(code).puzzle().start)
}
