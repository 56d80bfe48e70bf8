.spring { display: block; width: 100%; height: 100%; }
.spring * { transition: 1.2s ease-in-out; }

.zenith { stop-color: #232a4d; }
.horizon { stop-color: #b9694f; }
.far { fill: #3d3b5c; }
.lake { fill: #5a5473; }
.stars { opacity: 0.45; }
.aurora { opacity: 0.22; }
.sun { translate: 0 50px; }
.mound { opacity: 0; }
.pot { translate: 738px 446px; }
.dough { fill: #d5b98a; scale: 1 0.62; transition-duration: 2.4s; transition-delay: 0.6s; }
.steam { animation: steam 6.5s linear infinite; opacity: 0.2; }

.night .zenith { stop-color: #080c22; }
.night .horizon { stop-color: #1c2c50; }
.night .far { fill: #161c38; }
.night .lake { fill: #1f3350; }
.night .stars { opacity: 1; }
.night .aurora { opacity: 0.7; }
.night .mound { opacity: 1; }
.night .pot { translate: 840px 542px; }
.night .dough, .morning .dough { fill: #82502b; scale: 1; }

.morning .zenith { stop-color: #2f5580; }
.morning .horizon { stop-color: #d79c68; }
.morning .far { fill: #5d6684; }
.morning .lake { fill: #7f9db2; }
.morning .stars, .morning .aurora { opacity: 0; }
.morning .sun { translate: 0 -50px; }

@keyframes steam {
  0% { opacity: 0; }
  25% { opacity: 0.4; }
  100% { opacity: 0; translate: 26px -130px; }
}
