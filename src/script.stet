// The script that writers work on. Each scene has a heading, and then its text:
//
//   == harbor -> lighthouse tavern
//   Fog sits on the water.
//
// The heading gives the scene's name, and the scenes that its choices lead to. The text is every
// byte up to the next heading. A backslash keeps a line of text from being taken for a heading.

must not panic

// The story starts at the first scene. A choice is a position in the list of scenes.
pub data Scene { name: Text, choices: List<Int> = [], text: List<u8> = [] }

pub spec fn leads_to(scenes: [Scene], from: Int, to: Int) -> Bool {
  scenes.get(from) is some(scene) and scene.choices.has(to)
}

pub type Problem =
  | no_scenes
  | text_before_heading(line: Int)
  | bad_heading(line: Int)
  | repeated_name(line: Int, name: Text)
  | unknown_scene(line: Int, name: Text)

pub Problem is Shown {
  fn text(self) -> Text {
    match self {
      :no_scenes => "the script has no scenes"
      :text_before_heading(line) => "line {line}: expected a heading, such as == start"
      :bad_heading(line) => "line {line}: a heading is == NAME, or == NAME -> NAME NAME ..."
      :repeated_name(line, name) => "line {line}: there's already a scene named {name}"
      :unknown_scene(line, name) => "line {line}: there's no scene named {name}"
    }
  }
}

const heading_mark = "== "
const arrow = "->"
const byte_order_mark = "\u{feff}"

type Heading { line: Int, name: Str, targets: List<Str> }

pub fn parse(source: [u8]) -> List<Scene> {
  var scenes = List<Scene>(), headings = List<Heading>(), numbers = Map<Text, Int>()
  for index, line in (source.strip_prefix(byte_order_mark) else source).split_inclusive('\n') {
    line_number = index + 1
    if line.strip_prefix(heading_mark) is some(rest) {
      heading = parse_heading(rest, line_number) else fail Problem.bad_heading(line_number)
      if numbers.has(heading.name) { fail Problem.repeated_name(line_number, heading.name) }
      numbers[heading.name] = scenes.size
      scenes.push(Scene { name: heading.name })
      headings.push(heading)
    } else if edit scenes.last() is some(scene) {
      scene.text.extend(if needs_escape(line) { line[1..] } else { line })
    } else if not line.trim().is_empty() {
      fail Problem.text_before_heading(line_number)
    }
  }

  if scenes.is_empty() { fail Problem.no_scenes }
  for number, heading in headings {
    scenes[number].choices = heading.targets.map(target => {
      numbers.get(target) else fail Problem.unknown_scene(heading.line, target)
    })
  }

  scenes
}

fn parse_heading(rest: [u8], line: Int) -> Heading? {
  words = (try rest.utf8()).words().list()
  name = try words.first()
  if name == arrow { return none }
  if words.size == 1 { return Heading { line, name, targets: [] } }
  if words.size == 2 or words[1] != arrow { return none }
  Heading { line, name, targets: copy words[2..] }
}

// Whether the line is a heading's mark after any number of backslashes. Such a line of text is
// written with one backslash more.
fn needs_escape(line: [u8]) -> Bool { line.trim_start_chars("\\").starts_with(heading_mark) }

// Writes a script that `parse` reads back as these scenes.
pub fn render(scenes: [Scene]) -> List<u8> {
  require every scene in scenes {
    every choice in scene.choices { 0 <= choice < scenes.size }
  }

  var out = List<u8>()
  for scene in scenes {
    out.extend("{heading_mark}{scene.name}")
    if not scene.choices.is_empty() { out.extend(" {arrow}") }
    for choice in scene.choices { out.extend(" {scenes[choice].name}") }
    out.push('\n')
    for line in scene.text.split_inclusive('\n') {
      if needs_escape(line) { out.push('\\') }
      out.extend(line)
    }
  }

  out
}
