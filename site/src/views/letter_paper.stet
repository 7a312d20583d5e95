// A follow-up, as it's printed.
import ../rules/wording { Wording }

pub view LetterPaper(words: Wording) {
  <article class="paper light" aria-label="Letter">
    <Lines lines={words.heading}/>
    <p><b>"Re: {words.subject}"</b></p>
    for at, paragraph in words.opening key at { <p>{paragraph}</p> }
    <ol>
      for at, case in words.numbered key at {
        <li>
          <b>{case.title}</b>
          for line_at, line in case.lines key line_at { <div>{line}</div> }
          if case.urgency is some(line) { <div class="urgency">{line}</div> }
        </li>
      }
    </ol>
    <p>{words.request}</p>
    <Lines lines={words.signature}/>
    for at, lines in words.postscript key at { <Lines lines={lines}/> }
  </article>
}

view Lines(lines: [Text]) {
  <div>
    for at, line in lines key at { <div>{line}</div> }
  </div>
}
