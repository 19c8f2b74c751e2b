// The replies to the commands that only read.
import ./site { Site }
import ./units { in_thousands }

pub fn loads(plan: Site) -> List<Text> {
  plan.loads.map(load => "load {load.name} kw={in_thousands(load.watts())}")
}
