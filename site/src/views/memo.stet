// How to play. It's on the page until the first night, and in a dialog after that.
import ../search { max_steps }
import ../terms { term_length }

pub view Memo() {
  <div class="memo">
    <h2 class="eyebrow">"A memo from the school secretary"</h2>
    <ul>
      <li>
        <strong>"Each evening you may pin up one rule,"</strong>
        " and repeal any others. A rule forbids a spell only if all five of its words fit, so “any” and “all but” will catch more."
      </li>
      <li>
        <strong>"The pupils never break a rule."</strong>
        " They read it. Overnight they try every plan of up to {max_steps} spells, at one spell an hour. The notice board says where the newt starts each day."
      </li>
      <li>
        <strong>"Nor do the teachers."</strong>
        " If you forbid something that a lesson needs, it’s canceled."
      </li>
      <li>
        <strong>"A quiet day with every lesson held earns a gold star."</strong>
        " The inspector comes after day {term_length}. Expect a few bad days first. Ten stars can be done in autumn."
      </li>
      <li>
        <strong>"The year has three terms:"</strong>
        " autumn, spring and summer, each with its own stars and verdict. Your rules stay in force all year, but from spring the lessons and the newt move about, at an evening’s notice. Each holiday the vet gets the newt back to the size of a sofa."
      </li>
      <li>
        <strong>"Any head teacher can have second thoughts."</strong>
        " Open an old report from the calendar, and “Try again from here” gives you that evening back, in place of the days since. It reaches as far as the last day of the term before, and from there you can go further."
      </li>
    </ul>
  </div>
}
