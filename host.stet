// What the host declares: its classes, the layouts of its records, and the signatures of its
// functions.
import ./errors { BuildError }
import ./shapes { Placement, Shapes, first_repeat }
import ./value { Type }

// A Type whose layouts and classes have been looked up.
internal type Form = plain(Type) | list(Item) | record(layout: u32) | object(class: u32)

// The form of a list's items. Lists inside it are counted and not boxed, so that `convert` can look
// a type up without allocating.
internal type Item { lists: Size, innermost: Innermost }
type Innermost = plain(Type) | record(layout: u32) | object(class: u32)

// A parameter or a field.
internal data Part { name: Text, form: Form }

// A layout can only use earlier ones, so converting ends even if a script's value has a cycle.
internal data Layout { name: Text, fields: List<Part>, placement: Placement }

internal data Signature { name: Text, parameters: List<Part>, result: Form }

// The signatures that have one name and one number of parameters, in the order of declaration.
internal data Family { name: Text, count: Size, overloads: List<u32> = [] }

internal type Declarations {
  internal readonly shapes: Shapes = Shapes(),
  internal readonly layouts: List<Layout> = [],
  layout_numbers: Map<Text, u32> = Map(),
  internal readonly classes: List<Text> = [],
  class_numbers: Map<Text, u32> = Map(),
  internal readonly signatures: List<Signature> = [],
  internal readonly families: List<Family> = [],
  internal readonly family_numbers: Map<(Text, Int), u32> = Map(),
}
  claim are_ordered(@layouts)
  claim every _, number in @layout_numbers { number < @layouts.size }
  claim every name, number in @class_numbers { number < @classes.size and @classes[number] == name }
  claim every number, name in @classes {
    @class_numbers.get(name) is some(found) and found == number
  }

// The functions that a host offers to scripts. Nothing of the host's is stored for one but a tag,
// such as a case of the host's own variant, which comes back in each request.
pub type Host<Tag: Plain> {
  internal readonly declarations: Declarations,
  internal readonly tags: List<Tag>,
}

pub fn Host.new() -> Host<Tag> { Host { declarations: Declarations(), tags: [] } }

// Declares a layout, which later declarations can use as `:record(name)`. It takes a script's
// records that have exactly these fields, in any order.
pub fn Host.layout(edit self, name: Str, fields: [(Str, Type)]) fails BuildError {
  @declarations.add_layout(name, fields)
}

// Declares a class of the host's own objects, which later declarations can use as `:object(name)`.
pub fn Host.class(edit self, name: Str) fails BuildError { @declarations.add_class(name) }

// Declares a function, which scripts call as `:host(name, args)`. Several may have one name, if
// their parameters' types differ.
pub fn Host.declare(edit self, tag: Tag, name: Str, parameters: [(Str, Type)], result: Type = :nil)
    fails BuildError {
  @declarations.add_function(name, parameters, result)
  @tags.push(tag)
}

// Adds the signature that check-ins have, and returns its number.
internal fn Host.declare_check_in(edit self, tag: Tag) -> u32 {
  @declarations.add_check_in()
  @tags.push(tag)
  u32(@tags.size - 1)
}

internal fn Declarations.new() -> Declarations { Declarations {} }

// Classes and layouts share one set of names.
fn Declarations.check_unused(self, name: Str) {
  if @layout_numbers.has(name) or @class_numbers.has(name) {
    fail BuildError { mistake: :duplicate, name, within: "the host" }
  }
}

fn Declarations.add_class(edit self, name: Str) {
  @check_unused(name)
  @class_numbers[name] = u32(@classes.size)
  @classes.push(name)
}

fn Declarations.add_layout(edit self, name: Str, declared: [(Str, Type)]) {
  @check_unused(name)
  fields = @parts(name, declared)
  placement = @shapes.add_shape(fields.map(field => field.name))
  @layout_numbers[name] = u32(@layouts.size)
  @layouts.push(Layout { name, fields, placement })
}

fn Declarations.add_function(edit self, name: Str, declared: [(Str, Type)], result: Type) {
  signature = Signature { name, parameters: @parts(name, declared), result: @form(name, result) }
  key = (signature.name, declared.size)
  number = @family_numbers.get_or_insert(key, u32(@families.size))
  if number == @families.size { @families.push(Family { name, count: declared.size }) }
  edit overloads = @families[number].overloads
  if overloads.any(other => @signatures[other].forms() == signature.forms()) {
    fail BuildError { mistake: :duplicate, name, within: "the host" }
  }

  overloads.push(u32(@signatures.size))
  @signatures.push(signature)
}

// It's in no family, so no script can call it.
fn Declarations.add_check_in(edit self) {
  @signatures.push(Signature { name: "check-in", parameters: [], result: :plain(:nil) })
}

fn Signature.forms(self) -> List<Form> { @parameters.map(parameter => parameter.form) }

fn Declarations.parts(self, within: Str, declared: [(Str, Type)]) -> List<Part> {
  claim if succeeds {
    every part in result { part.form.reach() <= @layouts.size }
  }

  var parts = List<Part>()
  for (name, type) in declared { parts.push(Part { name, form: @form(within, type) }) }

  // Two parts with one name would have the same path.
  if first_repeat(parts.map(part => part.name)) is some(name) {
    fail BuildError { mistake: :duplicate, name, within }
  }

  parts
}

internal fn Declarations.form(self, within: Str, type: Type) -> Form fails BuildError {
  claim if succeeds { result.reach() <= @layouts.size }

  match type {
    :list(item) => :list(@form(within, item).as_item())
    :record(name) => :record(@layout_number(within, name))
    :object(name) => :object(@class_number(within, name))
    else => :plain(type)
  }
}

internal fn Declarations.layout_number(self, within: Str, name: Str) -> u32 fails BuildError {
  @layout_numbers.get(name) else fail BuildError { mistake: :unknown_layout, name, within }
}

internal fn Declarations.class_number(self, within: Str, name: Str) -> u32 fails BuildError {
  @class_numbers.get(name) else fail BuildError { mistake: :unknown_class, name, within }
}

fn Form.as_item(take self) -> Item {
  claim result.form() == old self

  match take self {
    :plain(type) => Item { lists: 0, innermost: :plain(type) }
    :list(item) => Item { ..item, lists: item.lists + 1 }
    :record(layout) => Item { lists: 0, innermost: :record(layout) }
    :object(class) => Item { lists: 0, innermost: :object(class) }
  }
}

internal inline fn Item.form(self) -> Form {
  if @lists > 0 { return :list(Item { ..self, lists: @lists - 1 }) }
  match @innermost {
    :plain(type) => :plain(type)
    :record(layout) => :record(layout)
    :object(class) => :object(class)
  }
}

internal fn Form.describe(self, layouts: [Layout], classes: [Text]) -> Text {
  decreases @nesting()

  claim terminates

  match self {
    :plain(type) => type.name
    // allow(deep-input): it goes no deeper than the type that the host declared.
    :list(item) => "list of {item.form().describe(layouts, classes)}"
    :record(layout) => layouts[layout].name
    :object(class) => classes[class]
  }
}

// Whether each layout uses only those before it.
internal spec fn are_ordered(layouts: [Layout]) -> Bool {
  every number, layout in layouts { layout.uses_only(number) }
}

internal spec fn Layout.uses_only(self, count: Int) -> Bool {
  every field in @fields { field.form.reach() <= count }
}

// How many layouts have to be declared before a form can be used.
internal spec fn Form.reach(self) -> Int {
  claim result >= 0

  match self {
    :plain(_) | :object(_) => 0
    :list(item) => if item.innermost is :record(layout) { layout + 1 } else { 0 }
    :record(layout) => layout + 1
  }
}

// How many lists a form has around its innermost type.
internal spec fn Form.nesting(self) -> Int {
  claim result >= 0

  if self is :list(item) { item.lists + 1 } else { 0 }
}
