// Computes a product's values from a lineup's files.
import cores
import ./forecasts { Amount }
import ./inbox { Inbox }
import ./lineups { Lineup, Member }
import ./products { Product }

// Returns a value for each grid point. Fails with a Gap if a file has changed since the survey.
pub fn product_values(files: Inbox, product: Product, lineup: Lineup) -> List<Amount> {
  require lineup.members.size > 0
  claim never uses files except [member_values]
  claim if succeeds {
    every member in lineup.members { member_values(files, product, member) returned _ }
  }

  claim before member_values(_, _, member) { lineup.members.has(member) }

  by_member = cores.map(lineup.members, member => member_values(files, product, member))
  var values = List<Amount>(), at_point = List<Amount>()
  for point in 0..by_member[0].size {
    at_point.clear()
    for member in by_member { at_point.push(member[point]) }
    values.push(product.over_members.of(at_point))
  }

  values
}

fn member_values(files: Inbox, product: Product, member: Member) -> List<Amount> {
  // Each of the member's files is read once, and no other.
  claim never uses files except [Inbox.read_field]
  claim before Inbox.read_field(_, source, field) {
    member.sources.get(Inbox.read_field.calls.size) == source and field == product.field
  }

  claim if succeeds { Inbox.read_field.calls.size == member.sources.size }

  var combined = List<Amount>()
  for reading in files.read_field(member.sources[0], product.field) { combined.push(reading) }
  for source in member.sources[1..] {
    for point, reading in files.read_field(source, product.field) {
      combined[point] = product.over_hours.combine(combined[point], reading)
    }
  }

  combined
}
