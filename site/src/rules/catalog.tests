import ./tool { Tool }

test "every tool in the catalog can be hung, and none hangs upside down" {
  for design in designs {
    tool = Tool(design) catch flaw { panic("{design.name}: {flaw.advice}") }
    expect tool.angle.abs() < 90.0
  }
}

expect Set.of(designs.map(design => design.name)).size == designs.size
