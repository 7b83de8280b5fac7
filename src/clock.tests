expect show(opening) == "11:30"
expect show(curtain(:race)) == "12:00"
expect show(curtain(:prophecy) + 2) == "1:20"
expect show(closing) == "8:00"
expect next_scene(opening) == :race
expect next_scene(curtain(:race)) == :prophecy
expect next_scene(closing) is none
