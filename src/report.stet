// The text that the commands print.
import ./detector { Part }
import ./gate { Verdict }
import ./triggers { Trigger }

// A channel's name, which is also its ring's. Links and channels are numbered from 0.
fn channel_name(part: Part, link: Int, channel: Int) -> Text { "{part.name}/{link}/{channel}" }

pub const trace_header = "collision,decision,verdict,buffer,sample\n"

// A refusal names one buffer, from the first part that's at fault.
pub fn trace_line(parts: [Part], trigger: Trigger, verdict: Verdict) -> Text {
  outcome = match verdict {
    :accepted(_) => "accepted,,"
    :refused(faults) => {
      fault = faults[0]
      "{fault.cause.name},{channel_name(parts[fault.part], 0, fault.channel)},{fault.tick}"
    }
  }

  "{trigger.collision},{trigger.decision},{outcome}\n"
}
