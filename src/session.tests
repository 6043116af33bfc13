// Plays whole sessions on drawn libraries, against a model that calls none of the program's code.
import ./app { App }
import ./drawn { DrawnLibrary, DrawnPotential, DrawnSet, DrawnShell, Few, Symbol }
import ./library_file
import ./picker { Picker, after_in, down, home, left, right, shift_tab, up }

// This is written as in (Co2)3.
type Group { symbol: Symbol, inside: Few, outside: Few }
type OtherGroups = List<Group> where it.size <= 4
type DrawnFormula { first: Group, others: OtherGroups }

// Some steps take several keys, or most runs would never get inside a set or as far as a printout.
type Step =
  | type_formula(DrawnFormula)
  | type_mistake
  | next_element
  | choose_in_table(u8)
  | up
  | down
  | click(u8)
  | open
  | open_and_enter(Few)
  | enter_potential(u8, Few)
  | close
  | toggle
  | pick
  | pick_row(u8)
  | print
  | print_for_nwchem

type Steps = List<Step> where it.size <= 30

// A row of the sets' panel. The path is a set's position in the library, and then an element's in
// `Symbol.all`, a shell's and a primitive's, as far as the row goes. A potential has `core` in
// place of a shell's position, and then a channel's and a term's.
type TreePath = List<Int>

const core = -1

fn is_in_potential(path: TreePath) -> Bool { path.get(2) == core }

fn is_row_of_numbers(path: TreePath) -> Bool {
  path.size == if is_in_potential(path) { 5 } else { 4 }
}

type Model {
  library: DrawnLibrary,
  typed: Text = "",
  groups: List<Group> = [],
  // This is 0 for the whole molecule, and otherwise one more than an element's position.
  table_row: Int = 0,
  cursor: Int = 0,
  opened: List<TreePath> = [],
  picks: Map<Symbol, Int> = Map(),
}

fn unique_items<T: Equal + Copy>(items: [T]) -> List<T> {
  var found = List<T>()
  for item in items { found.push_unique(item) }
  found
}

fn Model.symbols(self) -> List<Symbol> { unique_items(@groups.map(group => group.symbol)) }

fn Model.in_view(self) -> List<Symbol> {
  if @table_row == 0 { @symbols() } else { [@symbols()[@table_row - 1]] }
}

fn Model.atoms(self, symbol: Symbol) -> Int {
  @groups.filter(group => group.symbol == symbol).sum(group => group.inside * group.outside)
}

fn Model.shells(self, set: Int, symbol: Symbol) -> List<DrawnShell> {
  @library.sets()[set].shells_of(symbol)
}

fn Model.count(self, set: Int, shell: DrawnShell) -> Int {
  @library.count(@library.sets()[set], shell.kind)
}

fn Model.per_atom(self, set: Int, symbol: Symbol) -> Int {
  @shells(set, symbol).sum(shell => shell.contractions * @count(set, shell))
}

fn Model.size(self, set: Int, symbols: [Symbol]) -> Int {
  symbols.sum(symbol => @atoms(symbol) * @per_atom(set, symbol))
}

fn Model.picked_size(self, symbols: [Symbol]) -> Int {
  symbols.sum(symbol => @size(@picks[symbol], [symbol]))
}

fn Model.potential(self, set: Int, symbol: Symbol) -> DrawnPotential? {
  @library.sets()[set].potential_of(symbol)
}

fn Model.potential_at(self, path: TreePath) -> DrawnPotential {
  @potential(path[0], Symbol.all[path[1]]) else panic("the row is in a potential")
}

fn Model.replaced(self, potentials: [DrawnPotential]) -> Int {
  potentials.sum(potential => @atoms(potential.symbol) * potential.electrons())
}

fn Model.picked_potentials(self, symbols: [Symbol]) -> List<DrawnPotential> {
  symbols.filter_map(symbol => @potential(@picks[symbol], symbol))
}

fn Model.rows(self) -> List<TreePath> {
  symbols = @in_view()
  var offered = List<(Int, Int)>()
  for set in 0..@library.sets().size {
    if symbols.size > 0 and symbols.all(symbol => @shells(set, symbol).size > 0) {
      offered.push((@size(set, symbols), set))
    }
  }

  offered.sorted().flat_map(((_, set)) => @rows_from([set]))
}

fn Model.rows_from(self, path: TreePath) -> List<TreePath> {
  if not @opened.has(path) { return [path] }
  children = match path {
    [_] => @in_view().map(symbol => Int(symbol))
    [set, symbol] => {
      var inside = List.filled_by(@shells(set, Symbol.all[symbol]).size, at => Int(at))
      if @potential(set, Symbol.all[symbol]) is not none { inside.push(core) }
      inside
    }
    [_, _, _] if is_in_potential(path) =>
      List.filled_by(@potential_at(path).channels().size, at => Int(at))
    [_, _, _, channel] =>
      List.filled_by(@potential_at(path).channels()[channel].terms, at => Int(at))
    else => List.filled_by(@shell_at(path).primitives, at => Int(at))
  }

  [path] + children.flat_map(child => @rows_from(path + [child]))
}

fn Model.shell_at(self, path: TreePath) -> DrawnShell {
  @shells(path[0], Symbol.all[path[1]])[path[2]]
}

fn Model.symbols_under(self, path: TreePath) -> List<Symbol> {
  if path.size == 1 { @in_view() } else { [Symbol.all[path[1]]] }
}

fn Model.move_to(edit self, row: Int) { @cursor = max(min(row, @rows().size - 1), 0) }

fn Model.open(edit self) {
  if @rows().get(@cursor) is some(path) and not is_row_of_numbers(path) {
    @opened.push_unique(path)
  }
}

fn Model.is_on_open_row(self) -> Bool { @rows().get(@cursor) is some(path) and @opened.has(path) }

fn Model.close(edit self) {
  rows = @rows()
  here = rows.get(@cursor) else return
  path = if @opened.has(here) or here.size == 1 { here } else { copy here[..here.size - 1] }
  @cursor = rows.find(path) else panic("a row's parent is shown")
  @opened.retain(other => other != path)
}

fn Model.pick(edit self) {
  rows = @rows()
  path = rows.get(@cursor) else return
  for symbol in @symbols_under(path) { @picks[symbol] = path[0] }
}

fn Model.retype(edit self, typed: Str, groups: [Group]) {
  (@typed, @groups, @table_row, @cursor) = (copy typed, copy groups, 0, 0)
}

const clear_formula = "f\x05\x15"

// Opens each row on the way to this one, and returns the keys.
fn Model.go_to(edit self, path: [Int]) -> Text {
  var keys = ""
  for depth in 1..=path.size {
    @cursor = @rows().find(copy path[..depth]) else panic("its parent is open")
    keys.add("{home}{down.repeat(@cursor)}")
    if depth < path.size {
      @open()
      keys.add(right)
    }
  }

  keys
}

// Takes the step, and returns its keys. The focus is on the sets before and after. The picker is
// only asked where to click.
fn Model.take_step(edit self, step: Step, picker: Picker) -> Text {
  match step {
    :type_formula(formula) => {
      groups = [formula.first] + formula.others
      typed = groups.map(group => "({group.symbol.written}{group.inside}){group.outside}").join("")
      @retype(typed, groups)
      "{clear_formula}{typed}\r"
    }
    :type_mistake => {
      @retype("C(H", [])
      "{clear_formula}C(H\t"
    }
    :next_element => {
      (@table_row, @cursor) = ((@table_row + 1) % (@symbols().size + 1), 0)
      "n"
    }
    :choose_in_table(choice) => {
      if @groups.is_empty() { return "" }
      row = choice % (@symbols().size + 1)
      if @table_row > 0 or row > 0 { (@table_row, @cursor) = (row, 0) }
      "{shift_tab}{home}{down.repeat(row)}\r"
    }
    :up => {
      @move_to(@cursor - 1)
      up
    }
    :down => {
      @move_to(@cursor + 1)
      down
    }
    :click(choice) => {
      // The first row is two below the title, and a row that wraps would move those after it.
      rows = @rows()
      if rows.is_empty() { return "" }
      @cursor = choice % (rows.find_where(is_row_of_numbers) else rows.size)
      line = picker.title_line("Sets for") + 2 + @cursor
      "\x1b[<0;10;{line + 1}M\x1b[<0;10;{line + 1}m"
    }
    :open => {
      @open()
      right
    }
    :open_and_enter(levels) => {
      for _ in 0..levels {
        @open()
        @move_to(@cursor + 1)
      }

      (right + down).repeat(levels)
    }
    :enter_potential(choice, levels) => {
      var paths = List<TreePath>()
      for set in @rows().filter(path => path.size == 1) {
        for symbol in @in_view() {
          if @potential(set[0], symbol) is not none {
            paths.push([set[0], Int(symbol), core, 0, 0])
          }
        }
      }

      if paths.is_empty() { return "" }
      @go_to(paths[choice % paths.size][..2 + levels])
    }
    :close => {
      @close()
      left
    }
    :toggle => {
      if @is_on_open_row() { @close() } else { @open() }
      "\r"
    }
    :pick => {
      @pick()
      " "
    }
    :pick_row(choice) => {
      @move_to(choice % max(@rows().size, 1))
      @pick()
      "{home}{down.repeat(@cursor)} "
    }
    :print => "p"
    :print_for_nwchem => "w"
  }
}

fn Model.table_line(self, title: Str, symbols: [Symbol]) -> Text {
  start = "{title} {symbols.sum(symbol => @atoms(symbol))}"
  unpicked = symbols.filter(symbol => not @picks.has(symbol)).map(symbol => symbol.written)
  if unpicked.size == symbols.size { return "{start} none yet" }
  if unpicked.size > 0 { return "{start} none yet for {unpicked.join(" or ")}" }
  names = unique_items(symbols.map(symbol => @library.name(@picks[symbol])))
  "{start} {names.join(" + ")} {@picked_size(symbols).with_commas()}"
}

fn Model.molecule_table(self) -> List<Text> {
  ["Element Atoms Picked set Functions", @table_line("All", @symbols())]
    + @symbols().map(symbol => @table_line(symbol.written, [symbol]))
}

fn Model.row_text(self, path: TreePath) -> Text {
  (set, symbols) = (path[0], @symbols_under(path))
  arrow = if @opened.has(path) { "▾" } else { "▸" }
  tick = if symbols.all(symbol => @picks.get(symbol) == set) { " ✓" } else { "" }
  size = @size(set, symbols)
  functions = "{size.with_commas()} {if size == 1 { "function" } else { "functions" }}"
  if path.size == 1 {
    potentials = symbols.filter_map(symbol => @potential(set, symbol))
    mark = if potentials.is_empty() { "" } else { " ECP {@replaced(potentials).with_commas()}" }
    return "{arrow} {@library.name(set)}{tick}{mark} {functions}"
  }

  if path.size == 2 {
    shells = @shells(set, symbols[0]).sum(shell => shell.contractions).with_noun("shell", "shells")
    per_atom = @per_atom(set, symbols[0]).with_commas()
    return "{arrow} {symbols[0].written}: {shells}{tick} {functions} {per_atom} per atom"
  }

  if is_in_potential(path) { return potential_text(@potential_at(path), path[3..], arrow) }
  shell = @shell_at(path)
  if path.size == 4 { return shell.rows()[path[3]].trim() }
  kind = shell.kind.written
  title = if shell.contractions == 1 {
    "{kind} shell of"
  } else {
    "{shell.contractions} {kind} shells on"
  }

  per_atom = (shell.contractions * @count(set, shell)).with_commas()
  "{arrow} {title} {shell.primitives.with_noun("primitive", "primitives")} {per_atom} per atom"
}

fn potential_text(potential: DrawnPotential, path: [Int], arrow: Str) -> Text {
  if path.is_empty() {
    return "{arrow} ECP: {potential.electrons().with_noun("electron", "electrons")} per atom"
  }

  channel = potential.channels()[path[0]]
  if path.size == 2 { return channel.rows()[path[1]].trim() }
  "{arrow} {channel.name.written} channel of {channel.terms.with_noun("row", "rows")}"
}

fn printed_shells(shells: [DrawnShell]) -> Text { shells.map(shell => shell.printed()).join("") }

fn printed_block(potentials: [DrawnPotential]) -> Text {
  if potentials.is_empty() { return "" }
  var text = "ECP\n"
  for potential in potentials {
    symbol = potential.symbol.written
    text.add("{symbol} nelec {potential.written_electrons()}\n")
    for channel in potential.channels() {
      text.add("{symbol} {channel.name.written}\n{channel.rows().join("\n")}\n")
    }
  }

  text + "END\n"
}

fn Model.has_every_pick(self) -> Bool {
  @groups.size > 0 and @symbols().all(symbol => @picks.has(symbol))
}

fn Model.printout(self) -> Text? {
  if not @has_every_pick() { return none }
  symbols = @symbols()
  var text = "# Functions for {@typed}: {@picked_size(symbols)}\n"
  if @picked_potentials(symbols).size > 0 {
    text.add("# Electrons in core potentials: {@replaced(@picked_potentials(symbols))}\n")
  }

  for set in unique_items(symbols.map(symbol => @picks[symbol])) {
    users = symbols.filter(symbol => @picks[symbol] == set)
    shells = users.flat_map(symbol => @shells(set, symbol))
    counts = unique_items(shells.map(shell => "{shell.kind.written}={@count(set, shell)}"))
    text.add("\nBASIS {@library.name(set)}\nFUNCTIONS {counts.join(" ")}\n")
    text.add(printed_shells(shells) + "END\n" + printed_block(@picked_potentials(users)))
  }

  text
}

fn Model.has_only(self, counts: [Str]) -> Bool {
  @symbols().all(symbol => {
    set = @picks[symbol]
    @shells(set, symbol).all(shell => counts.has("{shell.kind.written}={@count(set, shell)}"))
  })
}

fn Model.nwchem_block(self) -> Text? {
  if not @has_every_pick() { return none }
  keyword = if @has_only(["S=1", "SP=4", "D=5"]) {
    "SPHERICAL"
  } else if @has_only(["S=1", "SP=4", "D=6"]) {
    "CARTESIAN"
  } else {
    return none
  }

  symbols = @symbols()
  var text = "# Functions for {@typed}: {@picked_size(symbols)}\nBASIS \"ao basis\" {keyword}\n"
  for symbol in symbols {
    text.add("# {symbol.written}: {@library.name(@picks[symbol])}\n")
    text.add(printed_shells(@shells(@picks[symbol], symbol)))
  }

  text + "END\n" + printed_block(@picked_potentials(symbols))
}

// As a library, a printout gives each element just what it was picked with.
fn expect_to_read_back(printout: Str, app: App) {
  library = library_file.parse(printout)
  for amount in app.molecule {
    (element, picked) = (amount.element, app.picks.sets[amount.element])
    [set] = library.filter(set => set.defines(element)) else panic("it's printed under one set")
    expect set.shells[element] == picked.shells[element]
    expect set.potentials.get(element) == picked.potentials.get(element)
  }
}

test "the screen's totals and the printout follow what was typed and last picked" (
  library: DrawnLibrary,
  formula: DrawnFormula,
  steps: Steps,
  tries_nwchem: Bool,
) {
  set_time_limit(120s)
  var model = Model { library }, picker = after_in(library.text(), "\r", lines: 120)
  ending: List<Step> = if tries_nwchem {
    [:pick, :print_for_nwchem, :print]
  } else {
    [:pick, :print]
  }

  for step in [Step.type_formula(formula)] + steps + ending {
    keys = model.take_step(step, picker)
    picker.press(keys)
    (screen, app) = (picker.text(), picker.app())
    expect app.printout == match step {
      :print => model.printout()
      :print_for_nwchem => model.nwchem_block()
      else => none
    }

    expect picker.has_quit() == (app.printout is not none)
    if app.printout is some(text) {
      if step is :print { expect_to_read_back(text, app) }
      return
    }

    if step is :print_for_nwchem {
      expect screen.contains("NWChem can't take these counts") == model.has_every_pick()
    }

    // A long row of numbers wraps, so this compares the words. The first line is a summary.
    expect picker.panel("Sets for")[1..].join(" ")
      == model.rows().map(path => model.row_text(path)).join(" ")
    expect app.cursor == model.cursor

    // Nothing scrolls in a window this tall.
    expect not screen.contains("┃")
    if model.groups.is_empty() {
      expect not screen.contains("Molecule")
    } else {
      scope = if model.table_row == 0 {
        "the whole molecule"
      } else {
        "{model.in_view()[0].written} alone"
      }

      expect screen.contains(" Sets for {scope} ")
      expect picker.panel("Molecule") == model.molecule_table()
    }
  }
}

// Few sessions get as far as a mix of sets with D shells or potentials, so this starts with one.
test "w prints the model's block for any mix of sets" (library: DrawnLibrary, choices: [u8; 3]) {
  var model = Model { library }, picker = after_in(library.text(), "\r")
  groups = Symbol.all
    .filter(symbol => library.sets().any(set => set.shells_of(symbol).size > 0))
    .map(symbol => Group { symbol, inside: 2, outside: 3 })
  var steps: List<Step> = [:type_formula(DrawnFormula { first: groups[0], others: groups[1..] })]
  for at in 0..groups.size { steps.extend([:next_element, :pick_row(choices[at])]) }
  steps.push(:print_for_nwchem)

  var keys = ""
  for step in steps { keys.add(model.take_step(step, picker)) }
  picker.press(keys)
  expect model.has_every_pick() and picker.app().printout == model.nwchem_block()
}
