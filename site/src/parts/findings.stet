// What there was to see in a cow whose condition is no longer a secret.
import ../explanation
import ../rules/signs { Condition }

pub view Findings(condition: Condition) {
  <dl class="findings">
    for finding in explanation.findings(condition) {
      <div><dt>{finding.title}</dt><dd>{finding.detail}</dd></div>
    }
  </dl>
}
