// How staff are shown an agent's name.

// The addresses of those who share a name, by their ids, as `people.namesakes` gives them.
pub type Namesakes = Map<Text, Text>

pub fn full_name(namesakes: Namesakes, agent_id: Str, name: Str) -> Text {
  if namesakes.get(agent_id) is some(address) { "{name} ({address})" } else { name }
}
