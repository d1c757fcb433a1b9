// Proves that the order of imports, or importing twice, makes no difference.
import ../observations { Observation }
import ../survey { Survey }

// However two laptops came by the same observations, their surveys are the same.
pub proof fn arrival_is_forgotten(first: Survey, second: Survey) {
  require every observation: Observation {
    first.observations.has(observation) == second.observations.has(observation)
  }

  claim identical(first, second)

  same_members_sorted(
    first.observations,
    second.observations,
    (a, b) => a.sort_key() < b.sort_key(),
  )
}

pub proof fn order_of_imports_is_ignored(own: Survey, a: [Observation], b: [Observation]) {
  claim identical(own.merged(a).merged(b), own.merged(b).merged(a))

  arrival_is_forgotten(own.merged(a).merged(b), own.merged(b).merged(a))
}

pub proof fn second_import_is_ignored(own: Survey, file: [Observation]) {
  claim identical(own.merged(file).merged(file), own.merged(file))

  arrival_is_forgotten(own.merged(file).merged(file), own.merged(file))
}
