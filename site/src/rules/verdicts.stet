// What the crows say. Each script is the critic's review, and then a line for each crow in turn.
import ./manner { Manner }
import ./rumor { cast_size }

pub data Script { review: Text, lines: List<Text> } where lines.size == cast_size

// Each of the seventeen rumors, named for its punch line, and its place among those of its manner.
pub table Tale | manner: Manner | place: Int {
  moth         | :twitch        | 0
  mice         | :twitch        | 1
  soup         | :droop         | 0
  compost      | :droop         | 1
  turnip       | :droop         | 2
  egg          | :boing         | 0
  moon         | :boing         | 1
  county       | :lash          | 0
  sparrow      | :lash          | 1
  hedge        | :lash          | 2
  corn         | :wave          | 0
  cow          | :wave          | 1
  straw        | :shake         | 0
  peas         | :shake         | 1
  oil          | :spin          | 0
  tornado      | :spin          | 1
  vicar        | :spin          | 2
}

pub fn tales_of(manner: Manner) -> List<Tale> { Tale.all.filter(tale => tale.manner == manner) }

pub fn Tale.script(self) -> Script {
  scripts = repertoire(@manner).split_text("\n\n").list()
  (review, some(lines)) = scripts[@place].cut('\n') else panic("no lines")
  Script { review, lines: lines.replace("\n", "/").split('/').list().map(line => "{line.trim()}") }
}

table repertoire(manner: Manner) -> Str {
  :twitch => twitches
  :droop  => droops
  :boing  => boings
  :lash   => lashes
  :wave   => waves
  :shake  => shakes
  :spin   => spins
}

const twitches = """
    Has it started?
    He twitched. / He flinched. / He had hiccups.
    A moth scared him. / He lost to a moth! / THE MOTH OWNS THE FARM!

    I blinked, and was spared.
    He fidgeted. / He had an itch. / He's got a mouse.
    Mice! In his trousers! / Forty mice! / HE IS MOSTLY MICE!
    """

const droops = """
    I have been menaced more by lettuce.
    He drooped a bit. / He sagged. / He simply wilted.
    Fainted, I heard. / Melted! Sobbing! / HE IS SOUP NOW!

    A brave study of damp.
    He nodded. / He nodded off. / Asleep on the job.
    Snoring! Dribbling! / Since last spring! / HE'S GONE TO COMPOST!

    Even gravity looked bored.
    He took a bow. / He curtsied. / He groveled.
    He begged! / Begged a turnip! / THE TURNIP SAID NO!
    """

const boings = """
    Longer, but no better.
    He went boing. / He went sproing. / Thinks he's a bird.
    He tried to migrate! / With the pole on! / HE LAID AN EGG!

    He reaches new heights of low.
    He got taller. / He jumped. / Jumped in fright.
    Saw his own shadow! / Left his trousers! / HE'S STUCK IN THE MOON!
    """

const lashes = """
    Frankly, a stretch.
    He went like this. / No, like this. / Like wet laundry.
    Slapped his own face! / Kicked his own rump! / INTO THE NEXT COUNTY!

    All hat and no horror.
    He leaned. / He lurched. / He tried to leave.
    Ran from a sparrow! / A baby one! / HE FLED FROM AN EGG!

    The pole gave the stronger performance.
    He swayed. / He staggered. / He's been at the cider.
    The whole barrel! / Fought a hedge! / AND THE HEDGE WON!
    """

const waves = """
    I felt warmly welcomed.
    He waved. / He said yoo-hoo. / He blew a kiss.
    He asked us to lunch! / All we can eat! / FREE CORN FOREVER!

    Nothing up his sleeve. Or his hat.
    He pointed. / He hailed a bus. / It didn't stop.
    It was a cow! / He asked it to dance! / HE MARRIED THE COW!
    """

const shakes = """
    Shaken. I was not stirred.
    He wobbled. / He trembled. / Quaking, he was.
    He's scared of us! / Cried for his farmer! / HE WET HIS STRAW!

    Jelly has done this better.
    He wiggled. / He shimmied. / He calls it dancing.
    With those hips! / In front of the peas! / THE PEAS HAVE SUED!
    """

const spins = """
    Goes round and round. Goes nowhere.
    He twirled. / He did ballet. / In a tutu, I heard.
    Thinks he's a windmill! / Sick in his own hat! / HE DRILLED FOR OIL!

    Not the revolution we were promised.
    He turned round. / He got lost. / Lost! On a pole!
    Chased his own rear! / And he caught it! / A TORNADO OF TROUSERS!

    I have seen scarier salad spinners.
    He spun. / He spiraled. / He came unscrewed.
    Straw everywhere! / It hit the vicar! / THE VICAR IS IN ORBIT!
    """

test "no two rumors share a remark, and the last crow always shouts" {
  var said = Set<Text>()
  for tale in Tale.all {
    script = tale.script()
    expect script.lines[5] == script.lines[5].upper_ascii()
    for line in script.lines + [script.review] {
      expect not said.has(line)
      said.add(line)
    }
  }
}

test "every script is a tale, and each manner's tales are in order" (manner: Manner) {
  scripts = repertoire(manner).split_text("\n\n").list()
  expect tales_of(manner).map(tale => tale.place) == List.filled_by(scripts.size, place => place)
}
