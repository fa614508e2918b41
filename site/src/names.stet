// Names the people who cover a shift.
import ../../src/rota { ShownPart }

// Names each of the parts' colleagues once.
pub fn names_of(parts: [ShownPart]) -> List<Text> {
  Set.of(parts.map(part => part.worker)).into_list().map(worker => worker.name)
}
