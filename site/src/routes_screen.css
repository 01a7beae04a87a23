.new-route { display: flex; flex-direction: row; gap: 0.5rem; max-width: 34rem }
.new-route input { flex: 1; min-width: 0 }

.routes {
  display: grid;
  grid-template-columns: repeat(auto-fill, minmax(min(24rem, 100%), 1fr));
  align-items: start;
  gap: 1rem;
}

.heading { display: flex; align-items: center; gap: 0.5rem }
.heading input { flex: 1; min-width: 0; font-size: 1.1rem; font-weight: 700 }
.heading input:not(:hover, :focus) { border-color: transparent }
.route-stop { display: flex; flex: 1; align-items: center; gap: 0.6rem; overflow-wrap: anywhere }
.route-stop .titled { flex: 1 }
