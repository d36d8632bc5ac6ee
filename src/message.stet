// What the game says of the last thing that the player did: the words, where they show, and what
// ends them.
import ./forecast { Forecast }
import ./history { Change }
import ./notebook { Place }
import ./sigma { Tenths }

// There's one message at a time. Each edit, s, m, u, opening or decision replaces it, if only with
// a blank, and d may cut it short. Moving the cursor or opening a dialog leaves it alone.
pub type Message =
  | blank
  | frozen
  | out_of_time
  | saved(Place)
  // `promised` is from before the purchase, and `fresh` is from just the data that it added.
  | bought(promised: Tenths, fresh: Forecast, place: Place?)
  | undone(Change)
  | nothing_to_undo

// What's left after d, when any word on saving or undoing may no longer be true.
pub fn Message.after_deleting(self) -> Message {
  match self {
    :blank | :frozen | :out_of_time => self
    :bought(promised, fresh, _) => :bought(promised, fresh, none)
    :saved(_) | :undone(_) | :nothing_to_undo => :blank
  }
}

// A message's words, in each of the places where one can show.
pub data Wording { below_plot: Text = "", beside_save_key: Text = "", in_notebook: Text = "" }

pub fn Message.wording(self) -> Wording {
  match self {
    :blank => Wording {}
    :frozen => Wording { below_plot: "The table is frozen." }
    :out_of_time => Wording { below_plot: "There's no computing time left." }
    :saved(place) => Wording { beside_save_key: saving_text(place) }
    :bought(promised, fresh, place) => Wording {
      below_plot: test_text(promised, fresh),
      beside_save_key: if place is some(went) { saving_text(went) } else { "" },
    }
    :undone(change) => wherever_u_works(undo_text(change))
    :nothing_to_undo => wherever_u_works("Nothing to undo.")
  }
}

fn wherever_u_works(text: Str) -> Wording { Wording { below_plot: text, in_notebook: text } }

fn saving_text(place: Place) -> Text {
  match place {
    :free(slot) => "Saved on page {slot + 1}."
    :already_on(slot) => "This table is already on page {slot + 1}."
    :full => "No page is free, so the table wasn't saved."
  }
}

fn test_text(promised: Tenths, fresh: Forecast) -> Text {
  figure = sigma.label(fresh.promise())
  "Your table promised {sigma.label(promised)}. " + match fresh.warning() {
    some(warning) => "The fresh {figure} {warning}."
    none => "On the fresh data alone, it gives {figure}."
  }
}

fn undo_text(change: Change) -> Text {
  match change {
    :edited(:move(measure, side)) => "Took back a move of {measure.title}'s {side.name} limit."
    :edited(:clear(measure, _)) => "Took back clearing {measure.title}."
    :edited(:load) => "Took back loading a table."
    :saved(slot) => "Took back a save, so page {slot + 1} is empty."
    :deleted(slot) => "Brought back page {slot + 1}."
  }
}
