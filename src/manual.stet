// The fixed texts that teach the game.

pub const welcome = """
  YOUR YESTERDAY, MY TOMORROW
  A game for two who live the same week in opposite directions.
  Type new NAME to start a game, join CODE NAME to join one, or help.

  """

pub const help = """
  Getting a seat
    new NAME [monday|sunday]  start a game, at that end of the week
    join CODE NAME            join your partner's game
    resume KEY                come back to your game
  Spending an hour
    find THING     take it from its hiding place. It's always found broken
    mend THING     make it whole, if you're its mender
    use THING      enjoy it, which wears it out until it's mended again
    give THING     hand it over. Your partner must receive it in the same hour
    receive THING  be handed it. Your partner must give it in the same hour
    wait           let the hour go by
    dream 1|2|3    dream of that wish, so that your partner can help. Twice a
                   game, and not in turn 7
  At any time
    look           today, and what you still have to arrange
    status         how far you've each come, and the dreams and warnings left
    wishes         your wishes, and how many dreams you have left
    keepsakes      the things, and how to know them from a hint
    diary          the pages of your partner's diary that you've reached, and
                   the dreams that have reached you
    week           the story so far
    rules, help, quit

  """

pub const rules = """
  One of you lives Monday to Sunday, and the other Sunday to Monday. A turn is
  a day each, with one deed for its morning, its afternoon and its evening.
  Leave one consistent history, and make as many wishes come true as you can.

  Keepsakes follow the calendar. What's found on Monday is still found on
  Sunday, and what's mended on Sunday was still broken on Saturday.

  On a day that you reach first, you may record anything that could still be
  made true. Receive the flute, and your partner will have to give it. Use it
  on Sunday, and you can arrange later how you came by it.

  On a day that your partner reached first, their diary hints at what they
  recorded, and you have to make it so. Nothing else can change hands then, so
  ask for what you need by Thursday, the one day that you live together.

  Your partner can't see your wishes, but twice a game you may spend an hour on
  a dream of one: dream 1, dream 2 or dream 3. It reaches them when the next
  turn begins, so turn 7 is too late. Like a diary, it only hints at the
  keepsake: its material if you dream in the morning, its mark in the afternoon
  and its scent in the evening. A dream obliges nobody. For every other rule
  it's a wait, so it breaks a handover that you owe.

  If a recorded event can no longer happen, that's a paradox, and you both
  lose. But the first three times that either of you would doom the week, deja
  vu warns you instead, and you choose again.

  Be kind. Your partner can't read a day's page until they reach it, so ask for
  things in the evening, and mend what you're asked for before you give it. If
  you start on Sunday, do your finding last, or your partner can't have that
  keepsake all week.

  """
