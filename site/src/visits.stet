// What the page does when it's opened, or when a link is pasted into it. links.stet has the format.
//
//     The address has    Nothing is kept          A day, or an unreadable save, is kept
//     no link            a new day begins         that's shown
//     a link to a day    the link's day begins    the page asks, unless it's that day with no moves
//     a bad link         a new day begins         that's shown
//
// `begin_first_day` does the middle column. Once something is kept, `follow_link` does the last
// one, tells of a bad link, and takes the link out of the address.
import browser { window }
import widgets/toasts
import ./game
import ./keeping
import ./links { Address, is_link, link_to, read_link, split_address }
import ./saves { SavedGame }
import ./words/questions

// The router won't do for this. It drops a lone `#`, and it tells of a pasted link so early that a
// question about that would be declined at once, as it is by Back.
fn current_address() -> Address { split_address(window.location.href) }

var address = current_address()

live linked_game = read_link(@address.added)

task watch_for_pasted_links {
  loop {
    await Window.wait_for(["hashchange"])

    // The tasks below choose what to do by what's kept.
    keeping.catch_up()
    @address = current_address()
  }
}

// The chord can be heard before the first move, so it has to be kept from the start.
task begin_first_day {
  run while not keeping.has_day and not keeping.is_unreadable

  (link, linked) = (@address, @linked_game)
  first = linked else game.new_game(game.new_seed(), none)
  await keeping.hear_other_tabs()
  if keeping.keep_first_game(first) and linked is not none { restore_link_if_lost(link, first) }
}

// A first visit usually has the link's day by now. It's asked too, if another tab's day was kept
// first or has taken that one's place.
task follow_link {
  run while is_link(@address.added) and (keeping.has_day or keeping.is_unreadable)
  restart on @address

  if @linked_game is some(linked) {
    save_when_asked = keeping.kept_text()
    if keeping.has_day and keeping.playing == linked {
      tell_of_bad_link.stop()
    } else if await game.agrees_to(questions.about_link(game.at_stake)) {
      game.give_up_day_for(linked, save_when_asked)
    }
  } else {
    tell_of_bad_link()
  }

  // A link is followed once, and not at each reload. But another may have just been pasted over it.
  if current_address() != @address { return }
  @address.added = ""
  show_address()
}

fn show_address() {
  window.history.replace_state(window.history.state, "", @address.plain + @address.added)
}

// Nobody may be looking at this tab yet, so the message stays until it's closed, or the player
// makes a move or begins another day here, or `follow_link` finds a link's day on the screen.
action tell_of_bad_link() {
  restart if running

  so_far = (game.moves_made, game.days_begun)
  await race(
    // Only a toast with a button goes when its caller is stopped.
    () => {
      _ = await toasts.show_with_button("That link doesn't hold a day.", "OK", duration: 0s)
    },
    () => { await until (game.moves_made, game.days_begun) != so_far },
  )
}

// Two tabs can each find nothing kept and save in the same instant, and the later one wins. If that
// loses a link's day, the link goes back in the address, and `follow_link` asks about it. A day
// isn't lost if it has been played on, or if the player gave it up here.
action restore_link_if_lost(link: Address, linked: SavedGame) {
  restart if running

  given_up = game.days_given_up
  await race(() => await sleep(1s), () => { await until keeping.playing != linked })
  if game.days_given_up != given_up { return }

  // This tab may not have been told of the later save.
  keeping.catch_up()
  is_lost = keeping.has_day and not keeping.playing.is_same_day(linked)
  if not is_lost or is_link(@address.added) { return }
  @address = link
  show_address()
}

pub fn link_to_today() -> Text { current_address().plain + link_to(keeping.playing) }
