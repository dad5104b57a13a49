// The lemmas which show that adding up what each grant costs counts each day of leave once.
part of roster

spec fn is_paid_day(members: [Member], member: Int, spans: [Span], day: Int) -> Bool {
  is_due_in(members, member, day) and any span in spans { span.start <= day < span.end }
}

proof fn each_day_is_paid_once(members: [Member], member: MemberId, spans: [Span]) {
  require member < members.size, never_overlap(members, member, spans)
  claim days_paid(members, member, spans) == range_list(0, members[member].due_in.size)
    .count(day => is_paid_day(members, member, spans, day))
  decreases spans.size

  if spans.last() is some(last) {
    each_day_is_paid_once(members, member, spans[..spans.size - 1])
    last_span_adds_its_days(members, member, spans, members[member].due_in.size)
    prove days_due(members, member, last.start, last.end)
      == days_due(members, member, last.start, min(last.end, members[member].due_in.size))
  }
}

proof fn last_span_adds_its_days(members: [Member], member: Int, spans: [Span], end: Int) {
  require spans.size > 0, end >= 0, never_overlap(members, member, spans)

  spec last = spans[spans.size - 1]
  spec earlier = spans[..spans.size - 1]

  claim range_list(0, end).count(day => is_paid_day(members, member, spans, day))
    == range_list(0, end).count(day => is_paid_day(members, member, earlier, day))
      + days_due(members, member, last.start, min(last.end, end))

  decreases end

  if end > 0 {
    last_span_adds_its_days(members, member, spans, end - 1)
    prove is_paid_day(members, member, spans, end - 1)
      == (is_paid_day(members, member, earlier, end - 1)
        or (is_due_in(members, member, end - 1) and last.start < end <= last.end))
  }
}
