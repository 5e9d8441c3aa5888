// What a visitor sees: what the game is, and the way in.
import ../../share/board
import ../../share/plan { Plan }
import ../../share/sequence
import ./floor { Floor }
import ./sign_in { SignInForm }

pub view Welcome() {
  live scene = board.replay(
    Plan {
      depths: [3, 3, 3, 2],
      steps: sequence.written("+coffee +guitars +wine +plants +tents +pizza +fish"),
    },
    [1, 1, 0, 1, 3, 0],
  )

  <div class="welcome">
    <div class="stack">
      <h1>"Buried at the Back"</h1>
      <p class="muted">
        "Choose a lane for each pallet that arrives, and pay in crane moves whenever one blocks another. The coffee is wanted first. Oh dear."
      </p>
      if @scene is some(scene) {
        <Floor
          depths={scene.depths}
          moves={scene.moves}
          at_dock={scene.at_dock()}
          due={[:coffee]}
          is_replay
          on.choose={}
        />
      }
    </div>
    <SignInForm/>
  </div>
}
