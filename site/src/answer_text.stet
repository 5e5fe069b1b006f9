// An answer with its price and what it includes, as both the tree and the paper show it.
import ../../share/money { dollars }
import ../../share/quote { Answer }

pub view AnswerText(answer: Answer) {
  <span class="answer-text">
    <strong>{answer.label}</strong>
    <span class="added-price">"+{dollars(answer.price)}"</span>
    if not answer.detail.is_blank() { <small>{answer.detail}</small> }
  </span>
}
