import ../rules/helpers { graphics_is }
import ./reading { read_inventory }

test "a newer inventory takes the spellings of the same column, and of the locked clauses" {
  earlier = read_inventory("", "Name,Graphics,Board\na,Intel HD,Sis").inventory
  next = read_inventory("", "Name,Graphics,Board\nb,via,via\nc,SIS,\na,INTELHD,sis").inventory
  respelled = with_earlier_spellings(next, earlier, [graphics_is("VIA")])
  expect respelled.machines.map(each => each.cells.values().join("/"))
    == ["VIA/via", "SIS/", "Intel HD/Sis"]
}
