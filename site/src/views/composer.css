.composer {
  border-radius: 0 0 0.75rem 0.75rem;
  background: color-mix(in srgb, var(--student) 6%, transparent);
}
.prose { flex-basis: 23rem; gap: 0.6rem; }
.phrase, .clause, .suggestions { display: flex; flex-wrap: wrap; gap: 0.4rem; align-items: center; }
.phrase .eyebrow { margin-right: 0.5rem; }
input { width: 4.5rem; font: 1.15rem var(--font-math); text-align: center; }
button.yours:enabled { background: var(--student); color: var(--paper); }
select { width: auto; }
.alert { flex: 0 1 17rem; }
