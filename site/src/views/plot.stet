// Draws the true derivative and an answer on the same axes.
import ../drill/marking { Marked }
import ../math/expr { Expr }
import ../math/graph { Curve, Graph, dot_radius, height, width }

pub view Plot(question: Expr, marked: Marked) {
  live wrong_at = if marked.verdict is :wrong(x, _) { some(x) } else { none }
  live graph = Graph(question, marked.answer, wrong_at: @wrong_at)

  <figure class.is-right={marked.verdict is :right}>
    <svg viewBox="0 0 {width} {height}" role="img" aria-label="The derivative and your answer">
      for i, tick in @graph.x_ticks key i {
        <line class="grid" x1={tick.at} x2={tick.at} y1="0" y2={height}/>
      }
      for i, tick in @graph.y_ticks key i {
        <line class="grid" x1="0" x2={width} y1={tick.at} y2={tick.at}/>
      }
      <line class="axis" x1={@graph.origin.x} x2={@graph.origin.x} y1="0" y2={height}/>
      <line class="axis" x1="0" x2={width} y1={@graph.origin.y} y2={@graph.origin.y}/>
      <path class="truth" d={outline(@graph.truth)}/>
      <path class="answer" d={outline(@graph.answer)}/>
      for i, dot in @graph.dots key i { <circle cx={dot.x} cy={dot.y} r={dot_radius}/> }
      for i, tick in @graph.x_ticks key i {
        <text x={tick.at + 4.0} y={height - 6.0}>{tick.label}</text>
      }
      for i, tick in @graph.y_ticks key i {
        // A label at the very top would be cut off, and one at the bottom would hit the x axis's.
        if 20.0 < tick.at < height - 20.0 { <text x="4" y={tick.at - 4.0}>{tick.label}</text> }
      }
    </svg>
    <figcaption>
      <span><i class="key-truth"></i>"The derivative"</span>
      <span>
        <i class="key-answer"></i>
        if @graph.missed_side() is some(side) {
          <strong>"Your answer is {side.name} the picture"</strong>
        } else {
          "Your answer"
        }
      </span>
      <span><i class="key-dot"></i>"A sample point"</span>
    </figcaption>
  </figure>
}

fn outline(curve: Curve) -> Text {
  curve
    .map(stroke => "M" + stroke.map(p => "{p.x.to_fixed(1)},{p.y.to_fixed(1)}").join(" "))
    .join("")
}
