part of syntax

pub proof fn count_step(text: Source, kind: Kind, at: Int) {
  require text.start <= at
  claim text.count(kind, at + 1) == text.count(kind, at) + Int(text.has(kind, at))

  unfold text.count(kind, at + 1)
}

pub proof fn quotes_are_odd_inside(text: Source, at: Int) {
  require text.start <= at
  decreases at - text.start
  claim text.count(:quote, at) % 2 == Int(text.in_quotes(at))

  if at > text.start {
    quotes_are_odd_inside(text, at - 1)
    count_step(text, :quote, at - 1)
  }
}
