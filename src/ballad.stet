// The closing ballad. A name never ends a line that has to rhyme, so anyone fits anywhere.
import ./callsheet { Casting, Role }
import ./credits
import ./narrator { Epic }
import ./page { Page, labeled, listing }
import ./plot { Scene }
import ./script { name, subject }

pub fn sing(epic: Epic, edit page: Page) {
  page.say("THE BALLAD OF WHAT ACTUALLY HAPPENED")
  stanza(edit page, """
    Come gather round, and I will sing
      The quest, and how it went,
    And name the ones who did the deeds,
      And not the ones we meant.
    """)
  for at, outcome in epic.record { stanza(edit page, verse(Scene.all[at], outcome)) }
  stanza(edit page, your_verse(epic))
  stanza(edit page, toast(epic.record))
}

// A line with many names in it may be too long for the page, and then runs on below.
fn stanza(edit page: Page, text: Str) {
  page.block(text.lines().flat_map(line => {
    indent = if line.starts_with(" ") { 6 } else { 4 }
    labeled("", indent, line)
  }))
}

fn verse(scene: Scene, outcome: Casting) -> Text {
  if outcome is :cast(_) { played(scene, outcome.roles(scene)) } else { lament(scene) }
}

fn played(scene: Scene, roles: [Role]) -> Text {
  match scene {
    :race => """
      {subject(roles, :hero)} rode out at stroke of noon,
        With glory for a guide;
      {subject(roles, :steed)} did all the running, though,
        And never got a ride.
      """
    :prophecy => """
      {subject(roles, :hero)} went down into the wood
        To learn what lay in store;
      {subject(roles, :mentor)} made all as clear as mud,
        Which is what seers are for.
      """
    :gift => """
      {subject(roles, :lady)} arose from out the lake
        (A pond, if truth be told),
      And gave {name(roles, :hero)} {name(roles, :blade)},
        Still dripping wet, to hold.
      """
    :abduction => """
      {subject(roles, :beast)} came down on castle walls,
        And in a single swoop
      Took both {name(roles, :captive)} and {name(roles, :diadem)}
        Before they'd had their soup.
      """
    :riddle => """
      {subject(roles, :hero)} rode {name(roles, :steed)} to the bridge,
        The only way across;
      {subject(roles, :keeper)} set forth a riddle there,
        And bravely bore the loss.
      """
    :despair => """
      {subject(roles, :hero)} lost heart at five o'clock,
        And wept into the stew;
      {subject(roles, :mentor)} supplied the counsel wise
        That saw the business through.
      """
    :battle => """
      {subject(roles, :hero)} took up {name(roles, :blade)} and smote
        {subject(roles, :beast)} upon the head,
      And won {name(roles, :diadem)} in open fight,
        And evil went to bed.
      """
    :rescue => """
      {subject(roles, :hero)} went up the tower stair
        And fetched {name(roles, :captive)} down;
      {subject(roles, :steed)} then had to carry both,
        And did so with a frown.
      """
    :coronation => """
      {subject(roles, :hero)} and {name(roles, :captive)} were wed,
        {subject(roles, :mentor)} pronounced the grace,
      And when {name(roles, :diadem)} was worn at last,
        It mostly stayed in place.
      """
  }
}

table lament(scene: Scene) -> Str {
  :race       => "The Race was dropped. The flag stayed furled,\nAnd no one rode to save the world."
  :prophecy   => "The Prophecy was dropped, and so\nWhat lay in store we do not know."
  :gift       => "The Gift was dropped. The lake lay flat,\nA duck went by, and that was that."
  :abduction  => "The Abduction? It was dropped. Instead\nThe castle spent the day in bed."
  :riddle     => "The Riddle? Dropped. The bridge stood clear,\nAnd people crossed it, so I hear."
  :despair    => "The Darkest Hour was dropped. I'm told\nIt stayed quite bright, if rather cold."
  :battle     => "The Battle? Dropped. So Good and Ill\nWent home, and call the score nil-nil."
  :rescue     => "The Rescue? Dropped. None climbed the stair\nTo see if anyone was there."
  :coronation => "The Coronation? Dropped. The throne\nIs managing quite well alone."
}

fn your_verse(epic: Epic) -> Text {
  scenes = credits.earned(epic.record, :you).size
  lunches = epic.world.lunches()
  work = if scenes == 0 {
    "Were not in any scene at all"
  } else {
    "Got up, and acted {times(scenes)} in all"
  }

  rest = if lunches == 0 { "never stopped for" } else { "{times(lunches)} sat down to" }
  """
    And you, who left the saddle with
      A memorable crunch,
    {work},
      And {rest} lunch.
    """
}

fn times(count: Int) -> Text {
  match count {
    1 => "once"
    2 => "twice"
    else => "{count} times"
  }
}

fn toast(record: [Casting]) -> Text {
  stars = credits.stars(record)
  if stars.is_empty() {
    return "No scene was played. It must be said\nWe all got early nights instead."
  }

  """
    So raise a glass to {listing(stars.map(star => star.title()))},
      Who worked the most, and hardest;
    For heroes come and heroes go.
      The quest goes on regardless.
    """
}
