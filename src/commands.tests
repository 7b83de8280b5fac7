expect parse("") == :look
expect parse("  Look around. ") == :look
expect parse("Go to lunch!") == :lunch
expect parse("take a nap") == :nap
expect parse("wait for the curtain") == :nap
expect parse("play the Hero") == :perform

expect parse("n") == :head(:north)
expect parse("walk west") == :head(:west)
expect parse("go to the inn") == :go(:inn)
expect parse("cave") == :go(:cave)
expect parse("find the wizard") == :seek(:wizard)

expect parse("carry off the ostrich") == :apply(:carry, :ostrich)
expect parse("put the goose down") == :apply(:put_down, :goose)
expect parse("give a pie to the troll") == :apply(:befriend, :troll)
expect parse("distract the dragon with the mop") == :apply(:distract, :dragon)
expect parse("talk with owl") == :apply(:talk, :owl)
expect parse("look at turnip") == :apply(:examine, :turnip)
expect parse("turnip") == :apply(:examine, :turnip)
expect parse("eat the baguette") == :apply(:taste, :baguette)

expect parse("ask the wizard about the dragon") == :apply(:talk, :wizard)
expect parse("get back on") == :apply(:ride, :ostrich)
expect parse("get on the goat") == :apply(:ride, :goat)
expect parse("get the goat") == :apply(:carry, :goat)
expect parse("talk to the narrator") == :pester_narrator(:talk)

expect parse("give sword") fails :not_a_gift
expect parse("xyzzy") fails :unknown_verb
expect parse("play the dragon") fails :unknown_verb
expect parse("go") fails :no_destination
expect parse("go to France") fails :no_destination
expect parse("take") fails :no_actor
expect parse("take the biscuit") fails :no_actor
expect parse("take goose and sword") fails :several_actors

test "any line is either understood or not" (line: Text) {
  _ = parse(line) catch _ {}
}
