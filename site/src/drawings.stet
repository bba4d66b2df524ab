// A drawing for each kind of gear. drawings.css colours them.
import ../../share/kinds { Kind }

pub view Drawing(kind: Kind) {
  <div class="drawing kind-{kind.name}">
    <svg viewBox="0 0 120 100" aria-hidden="true">
      match kind {
        :carrying => <Sling/>
        :bathing => <Bath/>
        :sleeping => <MosesBasket/>
        :seats => <Bouncer/>
        :wheels => <Pram/>
        :feeding => <Bottle/>
        :clothes => <Vest/>
        :play => <StackingRings/>
      }
    </svg>
  </div>
}

view Sling() {
  <path class="soft" d="M35 48C34 22 45 7 60 7s26 15 25 41h-7c2-20-6-33-18-33S40 28 42 48z"/>
  <path class="paper" d="M45 70l-9 14a5 5 0 0 0 8 5l10-13zM75 70l9 14a5 5 0 0 1-8 5L66 76z"/>
  <circle class="paper" cx="60" cy="37" r="14"/>
  <path d="M52 37q2.5 3 5 0M63 37q2.5 3 5 0M60 23q-1-5 4-5"/>
  <path class="bold" d="M35 45q25 9 50 0c2 22-8 36-25 36S33 67 35 45z"/>
  <circle class="gold" cx="82" cy="44" r="5"/>
  <path d="M37 56q19 16 41 16M83 56q-9 8-23 13"/>
}

view Bath() {
  <path class="paper" d="M26 52a8 8 0 0 1 8-11 10 10 0 0 1 19 1 7 7 0 0 1 6 10z"/>
  <path class="gold" d="M64 40q6 4 11 1a9 9 0 1 1 14-8l6 2-7 4q4 7-1 13H68q-5-5-4-12z"/>
  <path d="M82 32h.1M36 80l-3 7M84 80l3 7"/>
  <path class="bold" d="M21 57h78c-1 16-8 24-20 24H41c-12 0-19-8-20-24z"/>
  <rect class="soft" x="15" y="50" width="90" height="8" rx="4"/>
  <circle class="paper" cx="36" cy="22" r="4"/>
  <circle class="paper" cx="53" cy="16" r="5.5"/>
}

view MosesBasket() {
  <path d="M40 68l38 22M80 68L42 90"/>
  <path class="paper" d="M50 48q6-10 18-7t26 7z"/>
  <path class="soft" d="M20 48c-1-20 13-32 34-30l-4 30z"/>
  <path class="bold" d="M18 47h84c0 14-7 22-18 22H36c-11 0-18-8-18-22z"/>
  <path d="M50 47L31 25M50 54q10 12 20 0"/>
  <path class="gold" d="M88 11a10 10 0 1 0 11 13 9 9 0 0 1-11-13z"/>
}

view Bouncer() {
  <path d="M86 70l12 12q3 5-4 5H26M68 70L50 87M58 52c0-30 22-40 36-32M76 21v9M92 19v11"/>
  <path
    class="bold"
    d="M22 22c6-6 14-3 19 6 10 19 22 28 47 30 10 1 10 13-1 15-36 6-58-10-67-39q-2-8 2-12z"
  />
  <path class="paper" d="M27 27q5-3 9 5t-1 10-9-6q-2-7 1-9z"/>
  <path class="soft" d="M58 49l11 6-8 18-12-5z"/>
  <circle class="gold" cx="76" cy="35" r="5"/>
  <circle class="paper" cx="92" cy="35" r="5"/>
}

view Pram() {
  <path d="M88 45l5-17q1-5 11-5M50 68l-8 13M66 68l8 13"/>
  <path class="soft" d="M24 45c0-20 14-32 34-32v32z"/>
  <path class="bold" d="M24 45h66c0 15-9 24-23 24H47c-14 0-23-9-23-24z"/>
  <path d="M58 45L34 22"/>
  <circle class="paper" cx="40" cy="82" r="9"/>
  <circle class="paper" cx="76" cy="82" r="9"/>
  <path d="M40 82h.1M76 82h.1"/>
}

view Bottle() {
  <path class="gold" d="M33 30q0-7 6-9c-3-12 11-12 8 0q6 2 6 9z"/>
  <rect class="paper" x="27" y="36" width="32" height="51" rx="8"/>
  <rect class="bold" x="29" y="29" width="28" height="9" rx="3"/>
  <path d="M27 51h10M27 61h7M27 71h10M88 62l13-20"/>
  <path class="soft" d="M71 66q14-14 28 0z"/>
  <path class="bold" d="M66 66h38c0 13-7 21-19 21s-19-8-19-21z"/>
}

view Vest() {
  <path
    class="bold"
    d="M48 15q12 8 24 0l27 14-7 15-12-5v32q-11 3-12 16H52q-1-13-12-16V39l-12 5-7-15z"
  />
  <path class="paper" d="M48 15q12 8 24 0c-1 16-23 16-24 0z"/>
  <path class="paper" d="M60 60c-16-10-7-21 0-13 7-8 16 3 0 13z"/>
  <path d="M57 81h.1M63 81h.1"/>
}

view StackingRings() {
  <circle class="gold" cx="60" cy="22" r="10"/>
  <rect class="bold" x="45" y="31" width="30" height="14" rx="7"/>
  <rect class="paper" x="38" y="45" width="44" height="14" rx="7"/>
  <rect class="soft" x="31" y="59" width="58" height="14" rx="7"/>
  <rect class="bold" x="24" y="73" width="72" height="14" rx="7"/>
}
