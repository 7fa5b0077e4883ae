// What a visitor sees beside the form for signing in.
import ../../share/rings { Ring, RingLength, Tag }
import ../../share/stacks { Need, Piece, Stack }
import ../../share/threads { Thread, ThreadSize }
import ./sign_in { SignInForm }
import ./stack_drawing { StackDrawing }

pub view Welcome() {
  <main class="welcome dark">
    <div class="stack">
      <h1>"Spacers for the Telescope"</h1>
      <p>
        "Say which two threads to join, and how far apart. We'll find the stack among your rings and the ranch's loaners, and a technician will fit it."
      </p>
      <StackDrawing stack={example}/>
    </div>
    <SignInForm/>
  </main>
}

const example = Stack {
  need: Need {
    telescope: Thread { size: :m68, gender: :male },
    camera: Thread { size: :m42, gender: :female },
    distance: 37.5,
    tolerance: 0,
  },
  pieces: [
    example_piece(Tag { is_loaner: false, number: 4 }, 11, :m68, :m48),
    example_piece(Tag { is_loaner: true, number: 12 }, 10, :m48, :m48),
    example_piece(Tag { is_loaner: false, number: 1 }, 16.5, :m48, :m42),
  ],
}

fn example_piece(tag: Tag, length: RingLength, from: ThreadSize, to: ThreadSize) -> Piece {
  (end_a, end_b) = (Thread { size: from, gender: :female }, Thread { size: to, gender: :male })
  Piece { tag, ring: Ring { name: "Example", length, end_a, end_b } }
}
