// What the page asks before it forgets anything.
pub data Question { title: Text, detail: Text }

// What another day would take the place of.
pub table AtStake | title: Str {
  day             | "Give up on this day?"
  ending          | "Forget this day and its tale?"
  unreadable_save | "Give up on your kept day?"
}

pub fn about_new_day(at_stake: AtStake) -> Question {
  detail = if at_stake is :unreadable_save {
    "You'll wake in the ditch, and a new day will replace it."
  } else {
    "You'll wake in the ditch with a different chord, and today will be forgotten."
  }

  Question { title: at_stake.title, detail }
}

pub fn about_link(at_stake: AtStake) -> Question {
  detail =
    "You'll wake in the ditch at dawn of the link's day, which will replace the one you have."
  Question { title: at_stake.title, detail }
}

pub fn about_another_try(has_dares: Bool) -> Question {
  same = if has_dares { "bells and dares" } else { "bells" }
  detail = "You'll wake in the ditch with the same {same}, and your moves will be forgotten."
  Question { title: "Go back to dawn?", detail }
}
