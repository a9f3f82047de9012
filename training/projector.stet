// A projection as training sees it: a point, which its layout turns into a matrix.

import ./examples { Example }
import ./layout { Layout }
import ./loss { Loss }
import ./matrix
import ./minimize { Slope }
import ./search { Trainee }
import ./standing { Squares }

pub data Projector { examples: [Example], layout: Layout }

pub Projector is Trainee {
  fn descend(self, from: [F64], stage: Loss, max_steps: Int) -> List<F64> {
    minimize.descend(from, max_steps, point => @slope(point, stage))
  }

  fn measure(self, point: [F64]) -> List<Squares> {
    matrix.measure(@layout.matrix(point), @layout.axis_count, @examples)
  }
}

fn Projector.slope(self, point: [F64], stage: Loss) -> Slope {
  by_matrix = matrix.slope(@layout.matrix(point), @layout.axis_count, @examples, stage)
  Slope { value: by_matrix.value, gradient: @layout.gradient(by_matrix.gradient) }
}
