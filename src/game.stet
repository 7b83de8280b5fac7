// Answers each line that the player types.
import ./ballad
import ./banter
import ./clock
import ./commands { Command, Confusion, Verb }
import ./credits
import ./map { Place }
import ./narrator { Epic }
import ./news
import ./page { Page }
import ./replies
import ./troupe { Actor }
import ./views
import ./world { Action }

const lunch_turns = 3

pub type Game { pub readonly epic: Epic }

pub fn Game.new() -> Game { Game { epic: Epic() } }

pub fn Game.is_over(self) -> Bool { @epic.next_scene() is none }

pub fn Game.opening(self) -> Page {
  var page = Page()
  replies.prologue(edit page)
  news.announce(@epic, edit page)
  views.look(@epic, edit page)
  page.say(replies.hint)
  @sign_off(edit page)
  page
}

pub fn Game.respond(edit self, line: Str) -> Page {
  proved require not @is_over()
  claim if commands.parse(line) returns command {
    did_only_as_told(command, old @epic, @epic)
  } else {
    @epic == old @epic
  }

  // You stay where you are unless the line asks to walk.
  claim @epic.world.player.place == old @epic.world.player.place or commands.asks_to_walk(line)

  // You keep your friends unless the line asks to dismiss one.
  claim every actor: Actor {
    if loses_friend(actor, old @epic, @epic) { commands.asks_to_dismiss(line) }
  }

  // Only QUIT skips the rest of the day. The longest other command is lunch from four roads away.
  claim if commands.says_quit(line) {
    @is_over()
  } else {
    @epic.world.now <= old @epic.world.now + 7
  }

  var page = Page()
  @obey(commands.parse(line), edit page) catch Confusion(confusion) {
    page.say(replies.confused(confusion))
  }

  @sign_off(edit page)
  page
}

// Your earlier deeds stand, and each new one is of a kind that the command asks for.
spec fn did_only_as_told(command: Command, before: Epic, after: Epic) -> Bool {
  earlier = before.world.player.deeds
  deeds = after.world.player.deeds
  earlier.is_prefix_of(deeds)
    and every at in earlier.size..deeds.size { asks_for(command, before, deeds[at]) }
}

spec fn asks_for(command: Command, before: Epic, deed: Action) -> Bool {
  match deed {
    :wait => command is :wait | :nap | :lunch | :perform | :quit
    :walk(_) => command is :go(_) | :head(_) | :seek(_) | :lunch
    :carry(actor) => command == :apply(:carry, actor)
    :put_down(actor) => command == :apply(:put_down, actor)
    :throw(actor, direction) => command == :throw(actor, direction)
    :befriend(actor) => command == :apply(:befriend, actor)
    :dismiss(actor) => command == :apply(:dismiss, actor)
    :distract(actor) => command == :apply(:distract, actor)
    :choose(actor, part) => command == :cast(actor, part)
    :eat => command is :lunch
    :volunteer(scene) => command is :perform and before.next_scene() == scene
  }
}

spec fn loses_friend(actor: Actor, before: Epic, after: Epic) -> Bool {
  before.world.hold_on(actor).is_friend and not after.world.hold_on(actor).is_friend
}

fn Game.sign_off(self, edit page: Page) {
  scene = @epic.next_scene() else {
    ballad.sing(@epic, edit page)
    credits.roll(@epic, edit page)
    return page.prompt("THE END")
  }

  page.prompt(views.status(@epic, scene))
}

fn Game.obey(edit self, command: Command, edit page: Page) {
  claim did_only_as_told(command, old @epic, @epic)
  claim @epic.world.player.place == old @epic.world.player.place
    or command is :go(_) | :head(_) | :seek(_) | :lunch
  claim every actor: Actor {
    if loses_friend(actor, old @epic, @epic) { command == :apply(:dismiss, actor) }
  }

  claim if command is :quit { @is_over() } else { @epic.world.now <= old @epic.world.now + 7 }

  scene = @epic.next_scene() else panic("the game is over")
  here = @epic.world.player.place
  turns_left = clock.curtain(scene) - @epic.world.now
  match command {
    :look => views.look(@epic, edit page)
    :map => views.chart(@epic, edit page)
    :plot => views.program(@epic, edit page)
    :look_part(part) => views.lineup(@epic, part, edit page)
    :troupe => views.who(@epic, edit page)
    :inventory => views.inventory(@epic, edit page)
    :help => replies.help(edit page)
    :quit => {
      page.say("You take the rest of the day off. The quest goes on regardless.")
      while not @is_over() {
        @epic.take_turn(:wait) catch _ { panic("you can always wait") }
      }
    }
    :wait => {
      page.say("Ten minutes pass, and none of them is your problem.")
      @spend(:wait, 1, edit page)
    }
    :nap => {
      page.say("You make yourself comfortable until {clock.show(clock.curtain(scene))}.")
      @spend(:wait, turns_left, edit page)
    }
    :lunch => {
      if here is not :inn { @walk_to(:inn, edit page) }
      @spend(:eat, lunch_turns, edit page)
    }
    :perform => @spend(:volunteer(scene), turns_left, edit page)
    :cast(actor, part) => @spend(:choose(actor, part), 1, edit page)
    :throw(actor, direction) => @spend(:throw(actor, direction), 1, edit page)
    :go(place) => @visit(place, edit page)
    :seek(actor) => @visit(@epic.world.place_of(actor), edit page)
    :head(direction) => match here.neighbor(direction) {
      some(place) => @visit(place, edit page)
      none => page.say(replies.refused(@epic, :no_road))
    }
    :pester_narrator(verb) => page.say(replies.narrator_says(verb))
    :apply(verb, actor) => @apply(verb, actor, edit page)
  }
}

fn Game.apply(edit self, verb: Verb, actor: Actor, edit page: Page) {
  match verb {
    :examine => views.examine(@epic, actor, edit page)
    :carry => @spend(:carry(actor), 1, edit page)
    :put_down => @spend(:put_down(actor), 1, edit page)
    :befriend => @spend(:befriend(actor), 1, edit page)
    :dismiss => @spend(:dismiss(actor), 1, edit page)
    :distract => @spend(:distract(actor), 1, edit page)
    :talk | :ride | :taste if not @epic.world.is_here(actor) =>
      page.say(replies.refused(@epic, :not_here(actor)))
    :talk => page.say(banter.chat(actor))
    :ride => page.say(replies.ride(actor))
    :taste => page.say(replies.taste(actor))
  }
}

fn Game.visit(edit self, goal: Place, edit page: Page) {
  if goal == @epic.world.player.place { return page.say("You are already {goal.located()}.") }
  @walk_to(goal, edit page)
  if not @is_over() { views.look(@epic, edit page) }
}

fn Game.walk_to(edit self, goal: Place, edit page: Page) {
  claim did_only_as_told(:go(goal), old @epic, @epic)
  claim @epic.world.now <= old @epic.world.now + 4

  page.say(replies.setting_off(@epic, goal))
  for place in @epic.world.player.place.route(goal) { @spend(:walk(place), 1, edit page) }
}

// Takes the action, and then waits until this many turns have passed in all, or the day has ended.
// An action that's refused takes no time.
fn Game.spend(edit self, action: Action, turns: Int, edit page: Page) {
  spec earlier = (old @epic).world.player.deeds
  claim earlier.is_prefix_of(@epic.world.player.deeds)
  claim every deed in @epic.world.player.deeds[earlier.size..] {
    deed == action or (turns > 1 and deed is :wait)
  }

  claim @epic.world.now <= old @epic.world.now + max(turns, 0)

  for turn in 0..turns {
    if @is_over() { return }
    step = if turn == 0 { action } else { :wait }
    before = copy @epic
    @epic.take_turn(step) catch refusal { return page.say(replies.refused(@epic, refusal)) }
    if replies.done(before, step, @epic) is some(reply) { page.say(reply) }
    news.report(before, step, @epic, edit page)
  }
}
