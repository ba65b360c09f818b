import ../testing/helpers { markup }

const thin_space = `<mspace width="0.167em"/>`
const applied_to = `<mo rspace="0.167em">&#x2061;</mo>`

test "each kind of symbol has its element" {
  expect markup("x") == "<mi>x</mi>"
  expect markup("-2 - n!")
    == `<mrow><mo form="prefix">−</mo><mn>2</mn><mo>−</mo><mi>n</mi><mo form="postfix">!</mo></mrow>`
}

test "names don't run into their neighbors" {
  expect markup("2 sin x")
    == "<mrow><mn>2</mn>{thin_space}<mi>sin</mi>{applied_to}<mi>x</mi></mrow>"
  expect markup(`5 "kg"`) == "<mrow><mn>5</mn>{thin_space}<mtext>kg</mtext></mrow>"
}

test "quoted words can't act as markup" {
  expect markup(`"<b>&"`) == "<mtext>&lt;b&gt;&amp;</mtext>"
}

test "exponents and subscripts have their MathML elements" {
  expect markup(" 2n\nx") == "<msup><mi>x</mi><mrow><mn>2</mn><mi>n</mi></mrow></msup>"
  expect markup("x\n i") == "<msub><mi>x</mi><mi>i</mi></msub>"
  expect markup(" 2\nx\n i") == "<msubsup><mi>x</mi><mi>i</mi><mn>2</mn></msubsup>"
}
