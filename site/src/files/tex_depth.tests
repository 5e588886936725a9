// A model of how deep TeX sets a float, from the documented rules of TeX, LaTeX, array and
// booktabs. It knows nothing of latex.stet, and panics at a command that it doesn't know. Lengths
// are in millionths of a point.

pub const point = 1_000_000

// What the book has in force when a float begins. The stretches are in thousandths.
pub data House { lengths: Map<Text, Int>, linespread: Int = 1000, arraystretch: Int = 1000 }

// These are in hundredths of a point, as LaTeX's book class has them at 10 pt.
table Length     | usual: Int {
  parskip        | 0
  lineskip       | 100
  extrarowheight | 0
  heavyrulewidth | 80
  lightrulewidth | 50
  cmidrulewidth  | 30
  abovetopsep    | 0
  aboverulesep   | 172
  belowrulesep   | 280
  belowbottomsep | 0
}

pub fn usual_house() -> House {
  House { lengths: Map.of(Length.all, it => (Text(it.name), it.usual * point / 100)) }
}

// A book that has more of every space, and so shows up any that a float leaves to it.
pub fn loose_house() -> House {
  lengths = Map.of(Length.all, it => (Text(it.name), 20 * point))
  House { lengths, linespread: 2000, arraystretch: 2000 }
}

data Extent { height: Int = 0, depth: Int = 0 }

fn Extent.beside(self, other: Extent) -> Extent {
  Extent { height: max(@height, other.height), depth: max(@depth, other.depth) }
}

fn Extent.total(self) -> Int { @height + @depth }

// `total` is how deep the float is so far, and `last_depth` is that of its last box.
data Typesetter {
  house: House,
  em: Int = 10 * point,
  asked_skip: Int = 12 * point,
  baselineskip: Int = 12 * point,
  has_interline_glue: Bool = true,
  total: Int = 0,
  last_depth: Int? = none,
  is_in_paragraph: Bool = false,
}

pub fn depths_of_floats(latex: Str, house: House) -> List<Int> {
  latex.split_text("}[p]\n")[1..].map(float => {
    var tex = Typesetter { house }, rest = float
    while not rest.starts_with(`\end{table}`) and not rest.starts_with(`\end{sidewaystable}`) {
      rest = tex.run(rest).trim_start()
    }

    tex.total
  })
}

// Carries out what a text begins with, between paragraphs, and returns what's left. A paragraph of
// words is refused, since the book could break it into any number of lines.
fn Typesetter.run(edit self, text: Str) -> Str {
  var (name, rest) = command_at(text)
  match name {
    "centering" | "relax" => {}
    "par" => @is_in_paragraph = false
    "tracinglostchars" => rest = rest.trim_prefix("=3")
    "linespread" => @house.linespread = thousandths(argument(edit rest))
    "fontsize" => {
      @em = thousandths(argument(edit rest)) * point / 1000
      @asked_skip = thousandths(argument(edit rest)) * point / 1000
    }
    "selectfont" => {
      @baselineskip = @asked_skip * @house.linespread / 1000
      @has_interline_glue = true
    }
    "offinterlineskip" => @has_interline_glue = false
    "setlength" => {
      length = argument(edit rest)[1..]
      @house.lengths[length] = @length(argument(edit rest))
    }
    "renewcommand" if argument(edit rest) == `\arraystretch` =>
      @house.arraystretch = thousandths(argument(edit rest))
    "vspace" => @total += @length(argument(edit rest))
    "centerline" => @add_box(@extent_of(argument(edit rest)))
    "makebox" => {
      // A box is as deep as the tabular that's all that it holds.
      (_, some(inside)) = rest.cut_text(`[l]{%` + "\n") else panic("it should hold a tabular")
      rest = @run(inside).strip_prefix("\n}") else panic("it has no end")
    }
    "begin" if argument(edit rest) == "tabular" => {
      (table, some(after)) = rest.cut_text("\n" + `\end{tabular}`) else panic("it has no end")
      whole = @depth_of_tabular(table.lines()[1..])

      // The tabular is a paragraph of one line, so long as any before it has been ended.
      expect not @is_in_paragraph
      @is_in_paragraph = true
      if @last_depth is not none { @total += @house.lengths["parskip"] }
      @add_box(Extent { height: whole / 2, depth: whole - whole / 2 })
      rest = after
    }
    else => panic("the model doesn't know {name}")
  }

  rest
}

fn Typesetter.add_box(edit self, box: Extent) {
  if @has_interline_glue and @last_depth is some(above) {
    glue = @baselineskip - above - box.height
    @total += if glue < 0 { @house.lengths["lineskip"] } else { glue }
  }

  @total += box.total()
  @last_depth = box.depth
}

// Rows and rules are stacked with no glue between them. A rule that follows another, or a space,
// has other rules, so those aren't modeled.
fn Typesetter.depth_of_tabular(self, lines: [Str]) -> Int {
  var total = 0, is_after_rule = false
  for line in lines {
    if line.ends_with(` \\`) {
      total += @row_extent(line).total()
      is_after_rule = false
    } else if line.strip_prefix(`\noalign{\vskip`) is some(skip) {
      total += @length(skip.trim_suffix("}").trim())
      is_after_rule = false
    } else {
      expect not is_after_rule
      total += @depth_of_rule(line)
      is_after_rule = true
    }
  }

  total
}

// A run of partial rules is all on one line.
fn Typesetter.depth_of_rule(self, line: Str) -> Int {
  (name, rest) = command_at(line)
  given = rest.strip_prefix("[").map(it => @length(it.trim_suffix("]")))
  (above, rule, below) = match name {
    "addlinespace" => return given else panic("the book would choose this space")
    "toprule" => ("abovetopsep", "heavyrulewidth", "belowrulesep")
    "midrule" => ("aboverulesep", "lightrulewidth", "belowrulesep")
    "cmidrule" => ("aboverulesep", "cmidrulewidth", "belowrulesep")
    "bottomrule" => ("aboverulesep", "heavyrulewidth", "belowbottomsep")
    else => panic("the model doesn't know {name}")
  }

  @house.lengths[above] + (given else @house.lengths[rule]) + @house.lengths[below]
}

fn Typesetter.strut(self) -> Extent {
  Extent { height: @baselineskip * 7 / 10, depth: @baselineskip * 3 / 10 }
}

fn Typesetter.row_extent(self, row: Str) -> Extent {
  height = (@strut().height + @house.lengths["extrarowheight"]) * @house.arraystretch / 1000
  Extent { height, depth: @strut().depth * @house.arraystretch / 1000 }.beside(@extent_of(row))
}

// How far a line reaches above and below its baseline.
fn Typesetter.extent_of(self, line: Str) -> Extent {
  var extent = Extent {}, rest = line
  while rest.chars.next() is some(character) {
    (name, after) = command_at(rest)
    rest = if name.is_empty() { rest["{character}".size..] } else { after }
    extent = extent.beside(match name {
      "strut" => @strut()
      "smash" => {
        _ = argument(edit rest)
        Extent {}
      }
      "begin" => {
        (stack, some(later)) = rest.cut_text(`\end{tabular}`) else panic("it has no end")
        expect stack.starts_with("\{tabular}[b]")
        rows = stack.split_text(`\\`).map(row => @row_extent(row))
        rest = later
        depth = rows[rows.size - 1].depth
        Extent { height: rows.sum(row => row.total()) - depth, depth }
      }
      else => @glyph(character)
    })
  }

  extent
}

// ASCII and the usual punctuation are within these bounds in any Times. An accent over a capital
// isn't, as in É or Ẫ, so any other character is taken to be as large as the largest.
fn Typesetter.glyph(self, character: Char) -> Extent {
  if character is ' '..='~' | '–' | '—' | '‘' | '’' | '“' | '”' | '„' {
    Extent { height: @em * 3 / 4, depth: @em / 4 }
  } else {
    Extent { height: @em * 11 / 10, depth: @em * 4 / 10 }
  }
}

fn Typesetter.length(self, text: Str) -> Int {
  thousandths(text.strip_suffix("em") else panic("{text} isn't in ems")) * @em / 1000
}

fn thousandths(text: Str) -> Int {
  (whole, fraction) = text.cut('.')
  expect (fraction else "").size <= 3
  "{whole}{(fraction else "").pad_end(3, '0')}".to_int() else panic("{text} isn't a number")
}

// The name of the command that a text begins with, if any, and what follows it.
fn command_at(text: Str) -> (Str, Str) {
  rest = text.strip_prefix(`\`) else return ("", text)
  size = rest.bytes.find_where(byte => byte is not 'a'..='z') else rest.size
  (rest[..size], rest[size..])
}

// Takes a group in braces from the start of a text, and returns what's inside it.
fn argument(edit text: Str) -> Text {
  expect text.starts_with("\{")
  var open = 1, at = 1
  while open > 0 {
    match text[at] {
      '\\' => at += 1
      '{' => open += 1
      '}' => open -= 1
      else => {}
    }

    at += 1
  }

  inside = Text(text[1..at - 1])
  text = text[at..]
  inside
}

test "the model agrees with a table that's reckoned by hand" {
  lines: List<Text> = [
    `\begin{table}[p]`,
    `\fontsize{10}{12}\selectfont`,
    `\begin{tabular}{l}`,
    `\toprule`,
    `\begin{tabular}[b]{c}a\\b\end{tabular} \\`,
    `\midrule`,
    `É \\`,
    `\addlinespace[0.5em]`,
    `\smash{É} \\`,
    `\bottomrule`,
    `\end{tabular}`,
    `\end{table}`,
  ]

  // The rules and their spaces are 3,6 + 5,02 + 2,52 pt, and the rows are 24 + 15 + 5 + 12 pt.
  expect depths_of_floats(lines.join("\n"), usual_house()) == [67_140_000]
}
