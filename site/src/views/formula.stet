// Draws expressions as MathML.
import ../math/expr { Expr, Place }
import ../math/notation { Notation, lay_out }

pub view Formula(expr: Expr, highlights: List<Place> = [], ...span) {
  live notation = lay_out(expr, highlights: highlights)

  <span class="formula" role="math" aria-label={@notation.text()} ...>
    for i, term in @notation.terms() key i {
      <math displaystyle="true"><Part notation={term}/></math>
    }
  </span>
}

// The expression, with d/dx in front of it.
pub view Differentiate(expr: Expr, highlights: List<Place> = [], ...span) {
  live notation = lay_out(expr, highlights: highlights)

  <span class="formula" role="math" aria-label="d/dx {@notation.text()}" ...>
    <math displaystyle="true">
      <mfrac class="operator"><mi>"d"</mi><mrow><mi>"d"</mi><mi>"x"</mi></mrow></mfrac>
      <mrow>
        <mo class="operator">"["</mo><Part notation={@notation}/><mo class="operator">"]"</mo>
      </mrow>
    </math>
  </span>
}

pub view Equation(subject: Expr, slope: Expr, ...span) {
  <span class="equation" ...>
    <Differentiate expr={subject}/>
    <math><mo>"="</mo></math>
    <Formula class="slope" expr={slope}/>
  </span>
}

view Part(notation: Notation) {
  match notation {
    :number(digits) => <mn>{digits}</mn>
    :letter(text) | :name(text) => <mi>{text}</mi>
    :primed(letter) => <mrow><mi>{letter}</mi><mi>"′"</mi></mrow>
    :sign(:gap) => <mspace width="0.17em"/>
    :sign(:negative) => <mo form="prefix">"−"</mo>
    :sign(sign) => <mo form="infix">{sign.glyph}</mo>
    :row(items) => <mrow>
      for i, item in items key i { <Part notation={item}/> }
    </mrow>
    :brackets(inside) => <mrow><mo>"("</mo><Part notation={inside}/><mo>")"</mo></mrow>
    :bars(inside) => <mrow><mo>"|"</mo><Part notation={inside}/><mo>"|"</mo></mrow>
    :root(inside) => <msqrt><Part notation={inside}/></msqrt>
    :fraction(top, bottom) => <mfrac><Part notation={top}/><Part notation={bottom}/></mfrac>
    :raised(base, exponent) => <msup><Part notation={base}/><Part notation={exponent}/></msup>
    :call(name, argument) => <mrow>
      <Part notation={name}/><Part notation={:brackets(copy argument)}/>
    </mrow>
    :highlight(inside) => <mrow class="highlight"><Part notation={inside}/></mrow>
  }
}
