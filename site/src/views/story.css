.story { overflow-wrap: anywhere; --letter-size: 2.2rem }

.frames {
  display: flex;
  flex-wrap: wrap;
  gap: 0.5rem 0;
  width: fit-content;
  margin: 0;
  padding: 0.6rem;
  list-style: none;
  --letter-size: 4.8rem;
}

li { display: grid; align-content: start; justify-items: center; gap: 0.2rem; width: 6.2rem; margin: 0 }
li small { padding-inline: 0.3rem; font-size: 0.75rem; line-height: 1.15; text-align: center }
