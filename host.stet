// What the host declares: the signatures of its functions.
import ./errors { BuildError }
import ./shapes { first_repeat }
import ./value { Type }

internal data Signature { name: Text, parameters: List<(Text, Type)>, result: Type }

internal data Declarations {
  signatures: List<Signature> = [],
  numbers: Map<(Text, Int), u32> = Map(),
}

// The functions that a host offers to scripts. Nothing of the host's is stored for one but a tag,
// such as a case of the host's own variant, which comes back in each request.
pub type Host<Tag: Plain> {
  internal readonly declarations: Declarations,
  internal readonly tags: List<Tag>,
}

pub fn Host.new() -> Host<Tag> { Host { declarations: Declarations {}, tags: [] } }

pub fn Host.declare(edit self, tag: Tag, name: Str, parameters: [(Str, Type)], result: Type = :nil)
    fails BuildError {
  @declarations.add(Signature { name, parameters: owned(name, parameters), result })
  @tags.push(tag)
}

fn Declarations.add(edit self, take signature: Signature) {
  key = (signature.name, signature.parameters.size)
  if @numbers.has(key) {
    fail BuildError { mistake: :duplicate, name: signature.name, within: "the host" }
  }

  @numbers[key] = u32(@signatures.size)
  @signatures.push(signature)
}

// Two parts with one name would have the same path.
fn owned(within: Str, parts: [(Str, Type)]) -> List<(Text, Type)> {
  if first_repeat(parts.map(((name, _)) => Text(name))) is some(name) {
    fail BuildError { mistake: :duplicate, name, within }
  }

  parts.map(((name, type)) => (Text(name), type))
}
