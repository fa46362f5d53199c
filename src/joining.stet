// One way of joining left identities to right ones.

// A left and a right identity, by their positions in the survey's lists.
pub data Pair { left: Size, right: Size }

pub spec fn joins_no_flank_twice(pairs: [Pair]) -> Bool {
  every i in 0..pairs.size {
    every j in 0..i {
      pairs[i].left != pairs[j].left and pairs[i].right != pairs[j].right
    }
  }
}

pub type Joining { pub readonly pairs: List<Pair> = [] }
  claim joins_no_flank_twice(@pairs)

pub fn Joining.new() -> Joining {
  claim result.pairs.is_empty()

  Joining {}
}

// Returns a pair that already has one or both of this pair's identities.
pub fn Joining.overlap(self, pair: Pair) -> Pair? {
  claim (result is none)
    == every own in @pairs { own.left != pair.left and own.right != pair.right }
  claim if result is some(own) {
    @pairs.has(own) and (own.left == pair.left or own.right == pair.right)
  }

  @pairs.first_where(own => own.left == pair.left or own.right == pair.right)
}

pub data AlreadyJoined { pair: Pair }

pub fn Joining.join(edit self, pair: Pair) {
  claim succeeds == ((old self).overlap(pair) is none)
  claim @pairs == if succeeds { old @pairs + [pair] } else { old @pairs }

  if @overlap(pair) is some(taken) { fail AlreadyJoined { pair: taken } }
  @pairs.push(pair)
}

test "an identity can't be joined twice" {
  first = Pair { left: 0, right: 1 }
  var joining = Joining.new()
  joining.join(first)
  expect joining.join(Pair { left: 0, right: 2 }) fails AlreadyJoined { pair: first }
  expect joining.join(Pair { left: 2, right: 1 }) fails AlreadyJoined { pair: first }
  joining.join(Pair { left: 1, right: 0 })
  expect joining.pairs.size == 2
}
