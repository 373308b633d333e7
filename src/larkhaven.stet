// Larkhaven, the invented town that the exhibit shows.
import ./plan { Plan, StartingMap }
import ./requirements { Neighborhood }
import ./town { BlockId, Town }

const district_count = 7

const residents = """
    ~   ~   ~ 126 119 137 123 117 137 166   ~   ~ 159 157 126 143
    ~ 129 123 119 126 170 166 166 165 127 132 150 156 164 165 119
  148 151 142 125 148 133 200 201 174 147 174 151 175 180 158 146
  147 138 124 138 185 159 188 258 209 198   ~   ~ 177 191 243 156
  137 125 152 140 172 258 273 332 342 199   ~   ~ 170 215 264 207
  126 132 126 151 149 253 341 381 325 287 162 173 240 243 203 212
    ~ 149 162 137 144 191 196 236 279 199 164 170 181 220 166 144
    ~   ~   ~ 121 179 155 151 147 147 159 216 190 179 196   ~   ~
    ~   ~   ~   ~   ~ 131 176 126 155 181 175 237   ~   ~   ~   ~
  """

const neighborhood_names = [
  ("O", "Old Town"),
  ("D", "The Docks"),
  ("C", "Cider Lane"),
  ("H", "Heron Hill"),
]

const neighborhood_letters = """
  ~ ~ ~ . . . . . . . ~ ~ . . . .
  ~ . . . . . . . . . . . . . . .
  . . C C C . . . . . . . . . . .
  . C C C C . . . . . ~ ~ . H H .
  . . C C . . O O O . ~ ~ . H H H
  . . . . . . O O O . . . . . H .
  ~ . . . . . . . . . . D . . . .
  ~ ~ ~ . . . . . . . D D D D ~ ~
  ~ ~ ~ ~ ~ . . . . . D D ~ ~ ~ ~
  """

// Each starting map keeps every neighborhood whole, so any walk can begin from any of them.
const wards = """
  ~ ~ ~ 1 1 1 1 1 1 2 ~ ~ 2 2 2 2
  ~ 3 3 1 1 1 1 1 1 2 2 2 2 2 2 2
  3 3 3 3 3 1 1 1 1 2 2 2 2 2 2 2
  3 3 3 3 3 1 1 1 4 4 ~ ~ 5 5 5 5
  3 3 3 3 3 4 4 4 4 4 ~ ~ 5 5 5 5
  3 3 3 6 6 4 4 4 4 7 7 7 5 5 5 5
  ~ 3 3 6 6 6 6 6 6 7 7 7 7 5 5 5
  ~ ~ ~ 6 6 6 6 6 6 7 7 7 7 7 ~ ~
  ~ ~ ~ ~ ~ 6 6 6 6 7 7 7 ~ ~ ~ ~
  """

const strips = """
  ~ ~ ~ 1 1 2 2 2 2 2 ~ ~ 3 3 4 4
  ~ 1 1 1 1 2 2 2 2 3 3 3 3 3 4 4
  1 1 1 1 1 2 2 2 2 3 3 3 3 4 4 4
  1 1 1 1 1 2 2 2 2 3 ~ ~ 5 4 4 4
  1 1 1 1 6 6 7 7 7 3 ~ ~ 5 4 4 4
  1 1 6 6 6 6 7 7 7 3 5 5 5 5 4 4
  ~ 1 6 6 6 6 6 7 7 3 5 5 5 5 4 4
  ~ ~ ~ 6 6 6 6 7 7 3 5 5 5 5 ~ ~
  ~ ~ ~ ~ ~ 6 6 7 7 3 5 5 ~ ~ ~ ~
  """

const bands = """
  ~ ~ ~ 1 1 1 1 1 1 1 ~ ~ 2 2 2 2
  ~ 1 1 1 1 1 1 1 2 2 2 2 2 2 2 2
  3 3 3 3 3 3 1 1 2 2 2 2 2 2 2 2
  3 3 3 3 3 3 3 1 1 1 ~ ~ 4 4 4 4
  3 3 3 3 3 3 5 5 5 5 ~ ~ 4 4 4 4
  6 6 6 6 6 5 5 5 5 5 5 5 4 4 4 4
  ~ 6 6 6 6 6 6 6 6 6 6 7 7 4 4 4
  ~ ~ ~ 6 6 6 7 7 7 7 7 7 7 7 ~ ~
  ~ ~ ~ ~ ~ 7 7 7 7 7 7 7 ~ ~ ~ ~
  """

pub fn geography() -> Town { Town.from_drawing(residents, district_count) }

pub fn neighborhoods() -> List<Neighborhood> {
  letters = geography().words_in(neighborhood_letters)
  neighborhood_names.map(((letter, name)) => {
    var blocks = List<BlockId>()
    for block, found in letters {
      if found == letter { blocks.push(block) }
    }

    Neighborhood { name, blocks }
  })
}

pub fn starting_maps() -> List<StartingMap> {
  town = Frozen.of(geography())
  [("Wards", wards), ("Strips", strips), ("Bands", bands)].map(((name, drawing)) => {
    StartingMap { name, plan: starting_plan(town, drawing) }
  })
}

fn starting_plan(town: Frozen<Town>, drawing: Str) -> Plan {
  Plan.from_drawing(town, drawing) catch flaw { panic("a starting map has a flaw: {flaw}") }
}

expect geography().population == 21_000
expect starting_maps().map(start => start.name) == ["Wards", "Strips", "Bands"]
expect neighborhoods().map(neighborhood => neighborhood.blocks.size) == [6, 7, 9, 6]
