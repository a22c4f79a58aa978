// Finds the legends that follow a number, while their brackets can still be seen.

import ./tokens { Token, is_bracket }

// A legend is set apart if it's in brackets, or if its line has no number before it and a colon
// follows. This turns each x or slash in one into a legend joint, so that it can't be taken to part
// two sides or two statements.
pub fn bind_legends(edit tokens: List<Token>) {
  claim every token in tokens { token.kind is :legend_joint or (old tokens).has(token) }

  for index in find_joints(tokens) { tokens[index].kind = :legend_joint }
}

fn find_joints(tokens: [Token]) -> List<Size> {
  claim every index in result { index < tokens.size }

  var joints = List<Size>()
  var waiting = List<Size>()  // Those that only lack a colon.
  var number: Token? = none
  var brackets = 0  // Those that have opened since that number.
  for index, token in tokens {
    match token.kind {
      :number(_) => {
        number = token
        brackets = 0
        waiting.clear()
      }
      :open => brackets += 1
      :close => brackets = max(brackets - 1, 0)
      :colon => joints.append(replace(edit waiting, []))
      :times | :slash => {
        last_number = number else continue
        before = tokens[..index].last_where(other => not is_bracket(other)) else continue
        after = tokens[index + 1..].first_where(other => not is_bracket(other)) else continue
        if before.kind is not :label(_) or after.kind is not :label(_) { continue }
        if brackets > 0 {
          joints.push(index)
        } else if before.is_below(last_number) {
          waiting.push(index)
        }
      }
      else => {}
    }
  }

  joints
}
