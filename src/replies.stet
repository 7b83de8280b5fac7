// What the game says in answer to the player.
import ./banter
import ./clock
import ./commands { Confusion, Verb }
import ./map { Place }
import ./narrator { Epic }
import ./page { Page, capitalize, labeled, listing }
import ./plot { Part }
import ./troupe { Actor, titles }
import ./world { Action, Refusal }

pub fn prologue(edit page: Page) {
  page.say("THE QUEST GOES ON REGARDLESS")
  page.say(
    "\"Sing, Muse,\" says the narrator, \"of the Hero, who in the first of nine great scenes rode a racing ostrich to glor--\""
  )
  page.say("You come off at the first bend.")
  page.say(
    "You lie on the turf. Nothing is broken except the plot. It occurs to you that nobody can make you get back on, and that the inn does lunch."
  )
  page.say(
    "\"No matter,\" says the narrator. \"We'll take it again at noon, with whoever is left.\""
  )
}

pub const hint = "(Try LUNCH, BEFRIEND OSTRICH, CARRY SQUIRE or PERFORM. HELP lists the rest.)"

const commands_explained: [(Str, Str)] = [
  ("go PLACE", "Walk there, at ten minutes a road. N, E, S and W work too."),
  ("lunch", "Go to the inn and eat for half an hour. You leave with three pies."),
  (
    "befriend NAME",
    "Costs a pie. Friends refuse all roles but one that you CAST them in, and follow you if they have legs, until you DISMISS them.",
  ),
  ("distract NAME", "They stay put, and can't be cast for an hour and a half."),
  (
    "carry NAME",
    "They can't be cast until you DROP them. Your arms hold four small things, two people or one dragon.",
  ),
  (
    "throw NAME north",
    "DROP a small thing one road away, unless it's a friend with legs. East, south and west work too, as do N, E, S and W.",
  ),
  ("cast NAME as PART", "Make someone who's here your choice for a part that they can play."),
  ("perform", "On the next scene's stage, wait for the curtain and play the Hero."),
  ("wait, nap", "Let ten minutes pass, or all the time until the next scene."),
  ("look, map, who", "See what's here, where the roads go, and where everyone is."),
  ("plot, inventory", "See how the epic is getting on, how you are, and whom you have cast."),
  ("look NAME", "See what they can play. You can also TALK to them."),
  ("look PART", "See who's in line to play it, with your choice first."),
  ("quit", "Let the day finish without you, and hear the ballad."),
]

pub fn help(edit page: Page) {
  page.say(
    "There's a scene on every hour from noon until eight. The narrator gives each role to your choice, or else to the best creature or prop that's free and can get there in time. If that's nobody, the scene is dropped. You don't have to do anything about it."
  )
  page.block(
    commands_explained.flat_map(((command, meaning)) => labeled("  {command}", 21, meaning))
  )
  page.say(
    "The parts are {listing(Part.all.map(part => "{part.name}"))}, and their full titles work too. A choice lasts all day, unless you choose someone else for the part, or another part for them. You can choose someone who's carried or distracted, but not someone who has resigned."
  )
  page.say(
    "Your choice plays the part if they're free and near enough, unless you PERFORM it yourself, or it would cost the scene or a higher-billed choice. When they don't get it, they're cast like anyone else. If a scene is short, stand-bys cover as many parts as they can, and then favor your choices."
  )
  page.say(
    "The narrator never moves a friend, so a friend has to be at the stage to play. A choice is an understudy unless the part was written for them, and the original cast may resign over it, friends included."
  )
  page.say(
    "Whoever you throw is still your friend, your choice or distracted when they land. If they're free, they can be cast at once, but they travel no further in those ten minutes."
  )
  page.say("Meddling, throwing and casting take ten minutes. Looking and talking take none.")
}

pub table confused(confusion: Confusion) -> Str {
  :unknown_verb   => "The narrator can't find that in the script. HELP lists what you can do."
  :no_destination => "Go where? MAP shows the places."
  :place_alone    => "To walk there, say GO PLACE. MAP shows where it is."
  :no_actor       => "To whom, or what? LOOK shows who's here, and WHO lists everyone."
  :several_actors => "One at a time, please."
  :not_a_gift     => "The only gift that anyone wants is a pie. You can DROP anything else."
  :not_plain      => "The narrator daren't guess. Say CARRY, DROP, BEFRIEND, DISMISS or DISTRACT, and then just the name."
  :unclear_cast   => "Say CAST NAME AS PART. To play the Hero yourself, PERFORM."
  :unclear_throw  => "Say THROW NAME NORTH, EAST, SOUTH or WEST."
  :no_ballad_yet  => "The ballad is sung at the end of the day. PLOT shows the story so far."
  :leave_or_quit  => "To leave here, GO somewhere. To end the day and hear the ballad, QUIT."
}

pub table narrator_says(verb: Verb) -> Str {
  :examine                  => "The narrator is omniscient, third person, and about five foot four."
  :talk                     => "\"Don't mind me,\" says the narrator. \"I never make anyone do anything. I just cope.\""
  :befriend                 => "\"That's kind,\" says the narrator, \"but I can't be seen to have favorites.\""
  :distract                 => "\"You already have,\" says the narrator."
  :put_down or :dismiss     => "\"Better heroes than you have tried,\" says the narrator."
  :carry or :ride or :taste => "You close your arms on a figure of speech."
}

pub fn refused(epic: Epic, refusal: Refusal) -> Text {
  match refusal {
    :no_road => "That way the scenery stops. There's just a man with a paintbrush."
    :not_here(actor) =>
      "{actor.capitalized_title()} is {epic.world.place_of(actor).located()}, and you are not."
    :already_carried(actor) => "You are already carrying {actor.title()}."
    :arms_full(actor) => "You can't manage {actor.title()} as well as {titles(epic.world.carried())}. DROP something first."
    :not_carried(actor) => "You aren't carrying {actor.title()}."
    :too_big(actor) => "{actor.capitalized_title()} is too big to throw."
    :would_follow(actor) => "{actor.capitalized_title()} would only follow you back."
    :already_friend(actor) => "You and {actor.title()} could hardly be closer."
    :no_pie(actor) =>
      "{actor.capitalized_title()} is open to friendship, but you are out of pies. Have LUNCH."
    :not_friend(actor) =>
      "You can only dismiss a friend, and {actor.title()} is merely a colleague."
    :not_able(actor, part) =>
      "{capitalize(part.title)} has to {part.demand}, and {actor.title()} can't."
    :resigned(actor) => "{actor.capitalized_title()} has resigned."
    :no_scene_left(part) => "No scene to come has {part.title} in it."
    :already_chosen(actor, part) =>
      "{actor.capitalized_title()} is already your choice for {part.title}."
    :not_at_inn => "Lunch is served at the inn."
    :no_hero(scene) =>
      "The Hero isn't in {scene.heading()}. The narrator is touched that you asked."
    :not_on_stage(scene) =>
      "{scene.heading()}, is {scene.stage.located()}. You'd have to be there too."
  }
}

pub fn setting_off(epic: Epic, goal: Place) -> Text {
  party = Actor.all.filter(actor => world.comes_along(actor, epic.world.hold_on(actor)))
  company = if party.is_empty() { "" } else { " with {titles(party)}" }
  "You set off for the {goal.name}{company}."
}

// Describes an action that has just been taken. Walks and waits are described once, as they begin.
pub fn done(before: Epic, action: Action, after: Epic) -> Text? {
  match action {
    :wait | :walk(_) => none
    :carry(actor) => banter.carried(actor)
    :put_down(actor) => "You put {actor.title()} down, more or less the right way up."
    :throw(actor, direction) => {
      landing = after.world.place_of(actor)
      "You throw {actor.title()} {direction.name}. There is a distant complaint from the {landing.name}."
    }
    :befriend(actor) =>
      "{banter.befriended(actor)} ({actor.capitalized_title()} {loyalty(after, actor)}.)"
    :dismiss(actor) => "You and {actor.title()} agree to see other people."
    :distract(actor) => {
      until = clock.show(after.world.hold_on(actor).distracted_until)
      "{banter.distracted(actor)} (Distracted until {until}.)"
    }
    :choose(actor, part) => "You have a word with the narrator. ({actor.capitalized_title()} is your choice for {part.title}.)"
    :eat => lunch(before, after)
    :volunteer(_) => "You offer to play the Hero. The narrator tries not to look grateful."
  }
}

fn loyalty(epic: Epic, actor: Actor) -> Text {
  roles = if epic.world.is_chosen(actor) { "all other roles" } else { "all roles" }
  match actor.kind {
    :creature => "will follow you, and refuse {roles}"
    :prop => "will stay put, and refuse {roles}"
  }
}

// The meal is served as you sit down, before anyone moves. Company can arrive while you eat.
fn lunch(before: Epic, after: Epic) -> Text {
  meal = banter.lunch(after.world.lunches(), is_cook_in: before.world.is_here(:cook))
  guests = Actor.all.filter(actor => {
    after.world.is_here(actor)
      and (after.world.hold_on(actor).is_friend or after.world.career_of(actor) is not :working)
  })

  company = if guests.is_empty() { "" } else { " You share the table with {titles(guests)}." }
  "{meal}{company} (You now have three pies, for making friends.)"
}

pub fn ride(actor: Actor) -> Text {
  if not plot.is_able(:actor(actor), :steed) {
    return "{actor.capitalized_title()} is not built for it."
  }

  "You get on {actor.title()}, and then, with the ease of long practice, off. (To be in a scene, PERFORM.)"
}

pub fn taste(actor: Actor) -> Text {
  "{actor.capitalized_title()} is a colleague, and protected by the union. Have LUNCH instead."
}
