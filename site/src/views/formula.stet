// Draws expressions as MathML.
import ../math/expr { Expr, Place }
import ../math/notation { Notation, lay_out }

pub view Formula(expr: Expr, highlights: List<Place> = [], ...span) {
  live notation = lay_out(expr, highlights: highlights)

  <span class="formula" role="math" aria-label={@notation.text()} ...>
    <span class="terms"><Terms notation={@notation}/></span>
  </span>
}

// The expression, with d/dx in front of it.
pub view Differentiate(expr: Expr, highlights: List<Place> = [], ...span) {
  live notation = lay_out(expr, highlights: highlights)

  <span class="formula" role="math" aria-label="d/dx {@notation.text()}" ...>
    if expr is :sum(_, _) | :difference(_, _) {
      // Brackets that may be on different lines can't stretch to what's between them.
      size = if @notation.text().has('/') { "2.4em" } else { "1.2em" }
      <span class="unbroken">
        <span class="terms">
          <math displaystyle="true">
            <Operator/><mo class="operator" minsize={size} maxsize={size}>"["</mo>
          </math>
          <Terms notation={@notation}/>
        </span>
        <math displaystyle="true"><mo class="operator" minsize={size} maxsize={size}>"]"</mo></math>
      </span>
    } else {
      <math displaystyle="true">
        <Operator/>
        <mrow>
          <mo class="operator">"["</mo><Part notation={@notation}/><mo class="operator">"]"</mo>
        </mrow>
      </math>
    }
  </span>
}

view Operator() {
  <mfrac class="operator"><mi>"d"</mi><mrow><mi>"d"</mi><mi>"x"</mi></mrow></mfrac>
}

// A line can break between two <math>s, and not inside one. So a highlight that covers several
// terms goes round theirs.
view Terms(notation: Notation) {
  for i, term in notation.terms() key i {
    if term is :highlight(inside) and inside.terms().size > 1 {
      <span class="highlight"><Terms notation={inside}/></span>
    } else {
      <math displaystyle="true"><Part notation={term}/></math>
    }
  }
}

pub view Equation(subject: Expr, slope: Expr, ...span) {
  <span class="equation" ...>
    <Differentiate expr={subject}/>
    <math><mo>"="</mo></math>
    <Formula class="slope" expr={slope}/>
  </span>
}

view Part(notation: Notation) {
  match notation {
    :number(digits) => <mn>{digits}</mn>
    :letter(text) | :name(text) => <mi>{text}</mi>
    :primed(letter) => <mrow><mi>{letter}</mi><mi>"′"</mi></mrow>
    :sign(:gap) => <mspace width="0.17em"/>
    :sign(:negative) => <mo form="prefix">"−"</mo>
    :sign(sign) => <mo form="infix">{sign.glyph}</mo>
    :row(items) => <mrow>
      for i, item in items key i { <Part notation={item}/> }
    </mrow>
    :brackets(inside) => <mrow><mo>"("</mo><Part notation={inside}/><mo>")"</mo></mrow>
    :bars(inside) => <mrow><mo>"|"</mo><Part notation={inside}/><mo>"|"</mo></mrow>
    :root(inside) => <msqrt><Part notation={inside}/></msqrt>
    :fraction(top, bottom) => <mfrac><Part notation={top}/><Part notation={bottom}/></mfrac>
    :raised(base, exponent) => <msup><Part notation={base}/><Part notation={exponent}/></msup>
    :call(name, argument) => <mrow>
      <Part notation={name}/><Part notation={:brackets(copy argument)}/>
    </mrow>
    :highlight(inside) => <mrow class="highlight"><Part notation={inside}/></mrow>
  }
}
