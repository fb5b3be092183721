// What the job card says once an answer has been handed in.
import ./bench
import ./close_up { CloseUp }
import ./findings { Finding }
import ./rules/verdict { Verdict }
import ./stories
import ./rules/units

pub view Debrief(verdict: Verdict) {
  <p class="stamp grade-{verdict.grade.name}">{verdict.grade.label}</p>
  <p id="summary">{verdict.grade.summary}</p>
  <dl class="comparison">
    <div>
      <dt class="eyebrow">"You said"</dt>
      <dd class="said">{units.amount(verdict.quantity, verdict.answer)}</dd>
    </div>
    <div>
      <dt class="eyebrow">"It's really"</dt>
      <dd class="real">{units.amount(verdict.quantity, verdict.truth)}</dd>
    </div>
  </dl>
  <p id="error" class="aside">{findings.error_of(verdict)}</p>
  <CloseUp trace={verdict.trace}/>
  for finding in findings.findings_of(verdict) { <Cause finding={finding}/> }
  if verdict.grade == :misread { <p class="remark">{findings.explain_cursors(verdict)}</p> }
  if verdict.grade == :trusted { <p class="remark">{stories.moral(bench.job)}</p> }
  <p class="aside explore">
    if bench.has_strayed {
      <button class="link" on.click={bench.put_back()}>"Put back my settings"</button>
    } else {
      "The knobs still work, so try them."
    }
  </p>
  <div class="next-steps">
    <button class.primary={verdict.grade != :trusted} on.click={bench.try_again()}>
      "Try a new signal"
    </button>
    <button class.primary={verdict.grade == :trusted} on.click={bench.open_next()}>
      "Next job"
    </button>
  </div>
}

view Cause(finding: Finding) {
  <section class="finding">
    <h3>"{finding.flaw.label}: " <mark>{finding.setting}</mark></h3>
    <p>"{finding.explanation} {finding.remedy.advice}"</p>
  </section>
}
