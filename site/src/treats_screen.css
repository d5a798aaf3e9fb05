.coupons { display: grid; grid-template-columns: repeat(auto-fill, minmax(min(20rem, 100%), 1fr)); gap: 1rem; max-width: none; padding: 0; list-style: none }
.coupon { display: flex; flex-direction: column; gap: .2rem; margin: 0; padding: 1.1rem 1rem .8rem; border: 2px solid var(--border); border-radius: 1.25rem; background: var(--card); text-align: center; overflow-wrap: anywhere }
.owed .coupon { border-color: var(--gold); background: linear-gradient(color-mix(in oklab, var(--gold) 32%, var(--card)), var(--card)) }
.picture { font-size: 3.25rem; line-height: 1.2 }
.enjoyed .picture { font-size: 2rem }
h3 { margin: 0; font-size: 1.25rem }
.coupon p { margin: 0 0 .7rem }
.stub { display: flex; align-items: center; gap: .6rem; margin-top: auto; padding-top: .75rem; border-top: 2px dashed var(--border); font-size: .875rem }
.stub button { margin-inline-start: auto }
