fn dump_of(stacks: [Stack]) -> Dump {
  var dump = Dump()
  for at, stack in stacks {
    dump.add(Entry { heading: Heading { id: "{at}", state: :running, name: "" }, stack })
  }

  dump
}

fn members(stacks: [Stack]) -> List<List<Size>> {
  dump_of(stacks).groups.map(group => group.threads)
}

test "identical stacks share a group, in the order that they first appear" {
  saving = Stack { frames: ["write", "save"] }
  loading = Stack { frames: ["read", "load"] }
  expect members([saving, loading, saving, Stack {}, loading, saving]) == [[0, 2, 5], [1, 4], [3]]
  expect dump_of([saving, loading, saving]).stack_of(2) == saving
}

test "a stack that differs in any way has its own group" {
  other = each(
    Stack { frames: ["a"] },
    Stack { frames: ["b", "a"] },
    Stack { frames: ["ab"] },
    Stack { frames: ["a", "b", "b"] },
    Stack { frames: ["a", "b"], is_cut_off: true },
  )

  expect members([Stack { frames: ["a", "b"] }, other]) == [[0], [1]]
}
