// Why the garden won't do what a gardener asked. A refused command changes nothing, unless the
// refusal is `:unsure`.
import error

pub type Refusal =
  | usage(Text)  // The command's words don't fit this form.
  | unknown_command
  | bad_name
  | name_taken
  | bad_password
  | garbled_password
  | long_password
  | wrong_password
  | too_garbled_to_check
  | too_many_gardeners
  | too_fast
  | address_too_fast  // The line is within the gardener's pace, but over their address's.
  | unprintable
  | no_such_gardener
  | no_such_plant
  | no_ledge
  | spot_taken(Text)  // It holds this plant.
  | too_many_plants(Int)
  | not_yours
  | in_rock
  | out_of_reach
  | no_permission(Text)  // This is the plant's owner.
  | no_such_shoot
  | cuts_base
  | is_owner
  | not_a_pruner
  | too_many_pruners(Int)
  | no_fruit
  | already_yours
  | unwanted_gift(Text)  // This gardener has turned gifts off.
  | has_fruit
  | recipient_full(Text, Int)  // This gardener has this many plants.
  | down
  | unsure  // The disk failed at a bad moment.

pub fn Refusal.message(self) -> Text {
  match self {
    :usage(form) => "that goes: {form}"
    :unknown_command => "there's no such command. Try: help"
    :bad_name => "a name is 2 to 16 letters, digits or hyphens, and starts with a letter."
    :name_taken => "that name is taken."
    :bad_password => "choose a password of 8 characters or more that isn't a common one."
    :garbled_password => "that password didn't arrive as UTF-8. Try plain letters and digits."
    :long_password => "that password is too long to log in with."
    :wrong_password => "that name and password don't match."
    :too_garbled_to_check => "too little of that password arrived as UTF-8."
    :too_many_gardeners => "the garden has no room for another gardener."
    :too_fast | :address_too_fast => "that's too many too quickly. Try again in a while."
    :unprintable => "that has a character which can't be shown to others."
    :no_such_gardener => "there's no gardener of that name."
    :no_such_plant => "there's no plant with that number."
    :no_ledge => "that spot is inside the wall."
    :spot_taken(title) => "{title} is already growing there."
    :too_many_plants(most) => "you can tend only {most} plants. Uproot one first."
    :not_yours => "only that plant's owner can do that."
    :in_rock => "that place is inside the rock."
    :out_of_reach => "that plant can't reach so far. See: help plants"
    :no_permission(owner) => "you need {owner}'s permission to prune that plant."
    :no_such_shoot => "that plant has no shoot with that number."
    :cuts_base => "shoot 1 is the whole plant. Its owner can uproot it."
    :is_owner => "you need no permission to prune your own plant."
    :not_a_pruner => "that gardener isn't allowed to prune it anyway."
    :too_many_pruners(most) => "only {most} gardeners can be allowed to prune one plant."
    :no_fruit => "there's no fruit to pick."
    :already_yours => "that plant is already yours."
    :unwanted_gift(recipient) => "{recipient} doesn't accept gifts."
    :has_fruit => "harvest its fruit first."
    :recipient_full(recipient, most) => "{recipient} already has {most} plants."
    :down => "the garden can't do that just now. Nothing has changed."
    :unsure => "the garden can't tell whether that was saved. Look before you try again."
  }
}

// Logs a failure of the server's own, and returns what the gardener may be told about it.
pub fn for_trouble(trouble: error.Error) -> Refusal {
  Log.line("the server is in trouble: {trouble}")
  if trouble.had_no_effect() { :down } else { :unsure }
}
