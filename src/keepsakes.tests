type Step = (Standing, Verb?, Verb?, Standing)

test "these are all the things that can be done with a keepsake" {
  keepsake = each(Keepsake.all)
  mending: Step = if keepsake is :harmonica | :flute | :fiddle {
    (:broken(:forward), :mend, none, :whole(:forward))
  } else {
    (:broken(:backward), none, :mend, :whole(:backward))
  }

  allowed: List<Step> = [
    (:hidden, :find, none, :broken(:forward)),
    (:hidden, none, :find, :broken(:backward)),
    mending,
    (:whole(:forward), :use, none, :broken(:forward)),
    (:whole(:backward), none, :use, :broken(:backward)),
    (:broken(:forward), :give, :receive, :broken(:backward)),
    (:whole(:forward), :give, :receive, :whole(:backward)),
    (:broken(:backward), :receive, :give, :broken(:forward)),
    (:whole(:backward), :receive, :give, :whole(:forward)),
  ]
  who = each(Traveler.all)
  before = each(Standing.hidden, Standing.broken(who), Standing.whole(who))
  verbs: List<Verb?> = [none, :find, :mend, :use, :give, :receive]
  for forward in verbs {
    for backward in verbs {
      listed = allowed.first_where(step => (step.0, step.1, step.2) == (before, forward, backward))
      expected: Standing? = if forward is none and backward is none {
        before
      } else {
        listed.map(step => step.3)
      }

      expect keepsake.outcome(before, Pair { forward, backward }) == expected
    }
  }
}
