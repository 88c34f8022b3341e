// Explains how the figures are counted.
import ../../rules/register { Minimum }

pub view HowWeCount(minimum: Minimum) {
  <section class="wide rules">
    <h2>"How we count"</h2>
    <h3>"Only the votes that a member could attend"</h3>
    <p>
      "A vote counts if it fell within one of the member's terms and outside all of their leaves, "
      "first and last days included. Abstaining is attending. A ballot that's on record for any "
      "other day is set aside, and pointed out."
    </p>
    <h3>"The result is parliament's"</h3>
    <p>
      "A vote's result counts every ballot on record, so correcting a member's dates never changes "
      "it. A ballot that's set aside counts for nothing else: not in a party's count or position, "
      "nor in anyone's figures."
    </p>
    <h3>"No ballots, no absences"</h3>
    <p>
      "Until a vote has a ballot on record, it counts in no figure, not even the simple table, and "
      "nobody is absent from it. A vote whose ballots are all set aside does count."
    </p>
    <h3>"The party of the day"</h3>
    <p>
      "A membership runs from its first day until the next one begins. A member who changes party "
      "is counted in the new one, and judged against it, from that day on. Before their first "
      "membership, a member counts as an independent. If that membership is in a party, and they "
      "could attend votes before it begins, their page says so."
    </p>
    <h3>"No position, no rebellion"</h3>
    <p>
      "A party's position is the choice made by more than half of its members who voted. If it split "
      "evenly, or no choice had a majority, nobody is loyal or a rebel on that vote. Otherwise any "
      "other ballot is a rebellion, even an abstention. An absence never is, and independents have "
      "no party to rebel against."
    </p>
    <h3>"Too few votes, no rank"</h3>
    <p>
      "It takes {minimum.with_noun("counted vote", "counted votes")} to be ranked for attendance, "
      "and as many to be ranked for loyalty. Equal records share a rank, and are listed by name, "
      "ignoring capitals and accents."
    </p>
    <h3>"Companions"</h3>
    <p>
      "Two members agree when they cast the same ballot. Only the votes in which both took part "
      "count, and it takes {minimum} of those to be listed."
    </p>
  </section>
}
