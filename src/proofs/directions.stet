// The lemmas that the claims in directions.stet need.
part of directions

// The high four bits make no difference to a code.
pub proof fn high_bits_are_ignored(table: Directions, block: Block, orientation: Orientation) {
  claim every code: Code {
    table.turns(block, code, orientation)
      == table.turns(Block { ..block, state: block.state & 15 }, code, orientation)
  }
}

pub proof fn four_quarter_turns_restore(
  table: Directions,
  step: Step,
  a: Block,
  b: Block,
  c: Block,
  d: Block,
  e: Block,
) {
  spec turn = Orientation {}.then(step)

  require step is :right | :left
  require table.rewrites(a, b, turn), table.rewrites(b, c, turn)
  require table.rewrites(c, d, turn), table.rewrites(d, e, turn)

  claim e == a

  if table.kinds.get(a.kind) is some(kind) and kind.meanings.get(a.code()) is some(start) {
    has_turned_form(table, step, b)
    has_turned_form(table, step, c)
    has_turned_form(table, step, d)
    m = kind.meanings
    meaning.each_step_follows_the_last(start, turn, m[b.code()], step, m[c.code()])
    meaning.each_step_follows_the_last(start, turn.then(step), m[c.code()], step, m[d.code()])
    meaning.each_step_follows_the_last(
      start,
      turn.then(step).then(step),
      m[d.code()],
      step,
      m[e.code()],
    )
    meaning.no_steps_change_nothing(start, m[e.code()])
    prove e.code() == a.code()
  }
}

// A left turn is three right ones, which the table is checked for.
proof fn has_turned_form(table: Directions, step: Step, block: Block) {
  require step is :right | :left
  require table.kinds.get(block.kind) is some(kind) and kind.meanings.has(block.code())

  claim any code: Code { table.turns(block, code, Orientation {}.then(step)) }

  right = Orientation {}.then(:right)
  kind = table.kinds[block.kind]
  start = kind.meanings[block.code()]
  prove every _, once in kind.meanings {
    every _, twice in kind.meanings {
      every code, thrice in kind.meanings {
        if start.turns_to(once, right)
            and once.turns_to(twice, right)
            and twice.turns_to(thrice, right) {
          table.turns(block, code, Orientation {}.then(:left))
        }
      }
    }
  } by {
    meaning.each_step_follows_the_last(start, right, once, :right, twice)
    meaning.each_step_follows_the_last(start, right.then(:right), twice, :right, thrice)
  }
}
