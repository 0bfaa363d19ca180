// Times five programs, as the calls that an interpreter would make for them. It runs those that its
// arguments name, or else all five. Their answers and measurements go to standard output, for
// test/programs.sh, and their times to standard error.

import nursery { Local, Memory, Site }
import ./binary_trees { build_tree, count_nodes }

type Program = recursion | trees | table | lists | temporaries

// fn fibonacci(record) { if record.n < 2 { record.n } else { fibonacci({ n: record.n - 1 }) + … } }
fn fibonacci(edit memory: Memory, site: Site, into: Local, argument: Local) {
  (record, n, first, second) = (0, 1, 2, 3)
  memory.enter(4, [argument])
  memory.load(n, record, 0)
  number = memory.number(n)
  if number >= 2 {
    memory.set_number(first, number - 1)
    memory.construct(first, site, [first, n])

    // allow(may-not-terminate): the number falls with each call
    fibonacci(edit memory, site, first, first)
    memory.set_number(second, number - 2)
    memory.construct(second, site, [second, n])
    fibonacci(edit memory, site, second, second)
    memory.set_number(n, memory.number(first) + memory.number(second))
  }

  memory.leave_with(into, n)
}

// With 37, it makes 78 million calls.
fn recursion(edit memory: Memory, site: Site, n: Int) -> Int {
  memory.set_number(0, n)
  memory.construct(0, site, [0, 1])
  fibonacci(edit memory, site, 0, 0)
  memory.number(0)
}

fn trees(edit memory: Memory, site: Site, count: Int, height: Int, lasting_height: Int) -> Int {
  (lasting, tree) = (0, 1)
  build_tree(edit memory, site, lasting, lasting_height)
  var total = 0
  for _ in 0..count {
    build_tree(edit memory, site, tree, height)
    count_nodes(edit memory, tree, tree)
    total += memory.number(tree)
  }

  count_nodes(edit memory, tree, lasting)
  total + memory.number(tree)
}

fn table(edit memory: Memory, record_site: Site, calls: Int, size: Size) -> Int {
  (number, key, pair, record, entries, entry) = (0, 1, 2, 3, 4, 5)
  pair_site = memory.new_site()
  global = memory.new_global()
  memory.allocate(0, memory.new_site(), size)
  memory.store_global(global, 0)

  var total = 0, seed: u64 = 1
  for call in 0..calls {
    seed = seed *% 6_364_136_223_846_793_005 +% 1_442_695_040_888_963_407
    index = (Int(seed >> 40) * size) >> 24
    memory.set_number(number, call)
    memory.set_number(key, index)
    memory.enter(8, [number, key])
    memory.construct(pair, pair_site, [number, key])
    memory.construct(record, record_site, [number, key, pair, number])
    memory.load_global(entries, global)
    memory.load(entry, entries, index)
    if memory.kind(entry) is :object { memory.load(number, entry, 0) }
    if call % 8 == 0 { memory.store(entries, index, record) }
    memory.leave_with(number, number)
    total += memory.number(number)
  }

  total
}

// fn build_list(n) { if n == 0 { nil } else { (n, build_list(n - 1)) } }
fn build_list(edit memory: Memory, site: Site, into: Local, argument: Local) {
  (n, rest, smaller) = (0, 1, 2)
  memory.enter(3, [argument])
  length = memory.number(n)
  if length > 0 {
    memory.set_number(smaller, length - 1)

    // allow(may-not-terminate): the length falls with each call
    build_list(edit memory, site, rest, smaller)
    memory.construct(rest, site, [n, rest])
  }

  memory.leave_with(into, rest)
}

fn lists(edit memory: Memory, site: Site, count: Int, length: Int) -> Int {
  var total = 0
  for _ in 0..count {
    memory.set_number(0, length)
    build_list(edit memory, site, 1, 0)
    memory.load(0, 1, 0)
    total += memory.number(0)
  }

  total
}

fn temporaries(edit memory: Memory, site: Site, turns: Int) -> Int {
  (number, first, second, item) = (0, 1, 2, 3)
  second_site = memory.new_site()
  memory.enter(4, [])
  var total = 0
  for turn in 0..turns {
    memory.set_number(number, turn)
    memory.construct(first, site, [number, number])
    memory.load(item, first, 1)
    memory.construct(second, second_site, [item, number])
    memory.load(item, second, 0)
    total += memory.number(item)
  }

  memory.leave()
  total
}

fn run(program: Program) {
  start = Clock.monotonic()
  var memory = Memory(2)
  site = memory.new_site()
  answer = match program {
    :recursion => recursion(edit memory, site, 37)
    :trees => trees(edit memory, site, 10_000, height: 10, lasting_height: 19)
    :table => table(edit memory, site, 10_000_000, size: 200_000)
    :lists => lists(edit memory, site, 100, length: 100_000)
    :temporaries => temporaries(edit memory, site, 20_000_000)
  }

  Log.line("{program} took {(Clock.monotonic() - start).ms()} ms")
  Console.print("{program}: {answer}, {memory.counts(site)}")
  Console.print("  {memory.heap_words()} heap words, {memory.collection_count()} collections")
}

fn main() {
  names = Env.args()
  for program in Program.all {
    if names.is_empty() or names.any(name => name == program.name) { run(program) }
  }
}
