type Step = (Standing, Verb?, Verb?, Standing)

test "these are all the things that can be done with the flute" {
  allowed: List<Step> = [
    (:hidden, :find, none, :broken(:forward)),
    (:hidden, none, :find, :broken(:backward)),
    (:broken(:forward), :mend, none, :whole(:forward)),
    (:whole(:forward), :use, none, :broken(:forward)),
    (:whole(:backward), none, :use, :broken(:backward)),
    (:broken(:forward), :give, :receive, :broken(:backward)),
    (:whole(:forward), :give, :receive, :whole(:backward)),
    (:broken(:backward), :receive, :give, :broken(:forward)),
    (:whole(:backward), :receive, :give, :whole(:forward)),
  ]
  who = each(Traveler.all)
  before = each(Standing.hidden, Standing.broken(who), Standing.whole(who))
  verbs: List<Verb?> = [none, :find, :mend, :use, :give, :receive]
  for forward in verbs {
    for backward in verbs {
      listed = allowed.first_where(step => (step.0, step.1, step.2) == (before, forward, backward))
      expected: Standing? = if forward is none and backward is none {
        before
      } else {
        listed.map(step => step.3)
      }

      expect Keepsake.flute.outcome(before, Pair { forward, backward }) == expected
    }
  }
}
