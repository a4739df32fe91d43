// The letters that give the result to owners who can't be mailed it.
import icons { Icon }
import ../../src/letters
import ./layout { Shell }
import ./letter_sheets { ResultSheet }

view ResultsScreen(id: Text) at "/petitions/{id}/letters" in Shell {
  live results = await Server.letters.results(id)

  <title>"Result letters for {@results.road}"</title>
  <div class="row screen-only">
    <a class="button ghost" href="/petitions/{id}">
      <Icon name={icons.arrow_left}/>"Back to the petition"
    </a>
    if not @results.letters.is_empty() {
      <button class="primary end" on.click={Window.print()}>
        <Icon name={icons.printer}/>
        "Print {@results.letters.size.with_noun("letter", "letters")}"
      </button>
    }
  </div>
  if @results.letters.is_empty() {
    <p class="empty">"Every lot has an email address, so there are no letters to post."</p>
  }
  <div class="letters">
    for i, letter in @results.letters key i { <ResultSheet results={@results} letter={letter}/> }
  </div>
}
