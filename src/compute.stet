// Computes a product's values from a lineup's files.
import cores
import ./forecasts { Amount, Reading }
import ./gaps { Gap }
import ./layers { Layer }
import ./lineups { Lineup, Member }
import ./products { Product }
import ./readers { Reader }
import ./totals

// The values of the members that have been read for a product. A Member has its files' digests, so
// one with a corrected file is another key.
pub type Progress = Map<Member, Layer>

// Returns each grid point's value, if it has one. Fails with a Gap if a file has changed since the
// survey, and leaves the other members in `progress`. So another try is shorter, and less likely to
// fail.
pub fn product_values(
  files: Reader,
  product: Product,
  lineup: Lineup,
  edit progress: Progress,
) -> List<Amount?> {
  require lineup.members.size > 0
  claim never uses files except [member_values]
  claim if succeeds {
    every member in lineup.members { was_read(member, product, old progress) }
  }

  claim every member: Member {
    if progress.has(member) { was_read(member, product, old progress) }
  }

  claim before member_values(_, _, member) { lineup.members.has(member) }

  // A sum that's made from running totals is never negative.
  claim if files.config.running_totals.has(product.field) and has_no_negative(old progress) {
    has_no_negative(progress)
      and if succeeds {
        every value in result { not is_negative(value) }
      }
  }

  read_members(files, product, lineup.members, edit progress)
  spec is_bounded = files.config.running_totals.has(product.field) and has_no_negative(old progress)
  var by_member = List<Layer>()
  for member in lineup.members {
    invariant if is_bounded {
      has_no_negative(progress) and every sums in by_member { is_nowhere_negative(sums) }
    }

    by_member.push(progress.swap_remove(member) else panic("it was read"))
  }

  List.filled_by(by_member[0].size(), point => value_at(point, product, by_member))
}

// The members that remain at a point have to be enough by themselves.
fn value_at(point: Size, product: Product, by_member: [Layer]) -> Amount? {
  claim (result is none)
    == (by_member.count(layer => layer.at(point) is not none) < product.min_members)
  claim if result is some(value) {
    value == product.over_members.of(by_member.filter_map(layer => layer.at(point)))
  }

  var remaining = List<Amount>()
  remaining.reserve(by_member.size)
  for layer in by_member {
    if layer.at(point) is some(value) { remaining.push(value) }
  }

  if remaining.size < product.min_members { return none }
  product.over_members.of(remaining)
}

pub spec fn is_negative(value: Amount?) -> Bool { value is some(amount) and amount < 0 }

spec fn is_nowhere_negative(layer: Layer) -> Bool {
  every point in 0..layer.size() { not is_negative(layer.at(point)) }
}

pub spec fn has_no_negative(progress: Progress) -> Bool {
  every _, layer in progress { is_nowhere_negative(layer) }
}

spec fn was_read(member: Member, product: Product, earlier: Progress) -> Bool {
  earlier.has(member) or member_values(_, product, member) returned _
}

type Attempt = done(Layer) | failed(Gap)

fn read_members(files: Reader, product: Product, members: [Member], edit progress: Progress) {
  claim if succeeds {
    every member in members { was_read(member, product, old progress) }
  }

  claim every member: Member {
    if progress.has(member) { was_read(member, product, old progress) }
  }

  claim before member_values(_, _, member) { members.has(member) }
  claim if files.config.running_totals.has(product.field) and has_no_negative(old progress) {
    has_no_negative(progress)
  }

  progress.retain((member, _) => members.has(member))
  unread = members.filter(member => not progress.has(member))
  attempts = cores.map(unread, member => {
    Attempt.done(member_values(files, product, member)) catch gap { Attempt.failed(gap) }
  })

  spec made = attempts
  prove every at in 0..unread.size {
    if made[at] is :done(_) { member_values(_, product, unread[at]) returned _ }
  }

  spec is_bounded = files.config.running_totals.has(product.field) and has_no_negative(old progress)
  prove every attempt in made {
    if is_bounded and attempt is :done(values) { is_nowhere_negative(values) }
  }

  var gaps = List<Gap>()
  for at, attempt in take attempts {
    invariant if gaps.is_empty() {
      every done in 0..at { made[done] is :done(_) }
    }

    invariant if is_bounded { has_no_negative(progress) }

    match take attempt {
      :done(values) => progress[unread[at]] = values
      :failed(gap) => gaps.push(gap)
    }
  }

  if gaps.first() is some(gap) { fail gap }
}

fn member_values(files: Reader, product: Product, member: Member) -> Layer {
  // Each of the member's files is read once, and no other.
  claim never uses files except [Reader.read_field]
  claim before Reader.read_field(_, source, field) {
    member.sources.get(Reader.read_field.calls.size) == source and field == product.field
  }

  claim if succeeds { Reader.read_field.calls.size == member.sources.size }

  // It has a value at just the points where all of those files do. For a running total, that's
  // claimed by read_changes.
  claim if succeeds and not files.config.running_totals.has(product.field) {
    every point in 0..result.size() { (result.at(point) is none) == was_marked(point) }
  }

  claim if succeeds and files.config.running_totals.has(product.field) {
    is_nowhere_negative(result)
      and last Reader.read_changes(_, member, product.field) returned changes
      and result.size() == changes.size
      and every point, found in changes {
        if found is some(change) {
          result.at(point) == max(change, 0)
        } else {
          result.at(point) is none
        }
      }
  }

  if files.config.running_totals.has(product.field) {
    var sums = files.read_changes(member, product.field)
    for edit sum in sums { sum = sum.map(totals.sum_from) }
    return Layer.of(sums)
  }

  var combined = List<Amount?>()
  for reading in files.read_field(member.sources[0], product.field) { combined.push(reading) }
  for source in member.sources[1..] {
    invariant every point in 0..combined.size { (combined[point] is none) == was_marked(point) }

    add_hour(edit combined, files.read_field(source, product.field), product)
  }

  Layer.of(combined)
}

spec fn was_marked(point: Int) -> Bool {
  any Reader.read_field returned readings { 0 <= point < readings.size and readings[point] is none }
}

fn add_hour(edit combined: List<Amount?>, readings: [Reading?], product: Product) {
  claim combined.size == (old combined).size and every point, value in combined {
    (value is none)
      == ((old combined)[point] is none or (point < readings.size and readings[point] is none))
  }

  for point, reading in readings {
    combined[point] = product.over_hours.combine(combined[point], reading)
  }
}
