import ./fleet { Rack }

fn slow_in(text: Str) -> SlowRacks {
  read(text, fleet.read("a1,A,1\na2,A,1\nb1,B,1\nc1,C,1\nd1,Öst 2,1").servers)
}

test "case, spaces, repeats and empty entries don't matter" {
  expect slow_in(" a , C,c,") == SlowRacks { racks: ["A", "C"], unknown: [] }
  expect slow_in("\u{a0}öST 2\t") == SlowRacks { racks: ["Öst 2"], unknown: [] }
  expect slow_in(each("", " ", ", ,")) == SlowRacks { racks: [], unknown: [] }
}

test "each name that isn't a rack is given once, as it was typed" {
  expect slow_in("C").problem() is none
  expect slow_in("C, D,d").problem() == "“D” isn't one of the fleet's racks."
  expect slow_in("a1, A B").problem() == "“a1”, “A B” aren't among the fleet's racks."
}

test "a name finds its rack however either is written, and finds no other" (
  listed: Rack,
  typed: Rack,
) {
  slow = read(typed.text(), fleet.read("a,{listed.text()},1").servers)
  expect slow
    == if typed.is_same_as(listed) {
      SlowRacks { racks: [listed.text()], unknown: [] }
    } else {
      SlowRacks { racks: [], unknown: [typed.text()] }
    }
}
