// The server draws the page. This logs in, and fetches the page again when the replay moves on.
const form = document.querySelector("form");
if (form) {
  form.addEventListener("submit", logIn);
} else if (!isFinished()) {
  follow();
}

async function logIn(event) {
  event.preventDefault();
  try {
    const body = new URLSearchParams(new FormData(form));
    const reply = await fetch("/login", { method: "POST", body });
    if (reply.ok) location.reload();
    else say((await reply.json()).message);
  } catch {
    say("The server can't be reached.");
  }
}

function follow() {
  const events = new EventSource("events");
  let isStale = false;
  let isFetching = false;

  // One fetch at a time, so that an older page never replaces a newer one.
  async function refresh() {
    isStale = true;
    if (isFetching) return;
    isFetching = true;
    while (isStale) {
      isStale = false;
      if (!(await redraw())) isStale = true;
      if (isFinished()) return events.close();
      await new Promise((resume) => setTimeout(resume, isStale ? 500 : 100));
    }
    isFetching = false;
  }

  events.addEventListener("changed", refresh);
  events.addEventListener("error", () => {
    if (events.readyState === EventSource.CLOSED) say("Updates have stopped. Reload the page.");
  });
}

// Returns false if it's worth trying again.
async function redraw() {
  try {
    const reply = await fetch(location.href);
    if (!reply.ok) return reply.status < 500;
    const fresh = new DOMParser().parseFromString(await reply.text(), "text/html");
    document.querySelector("main").replaceWith(fresh.querySelector("main"));
    return true;
  } catch {
    return false;
  }
}

function isFinished() {
  return document.querySelector("main").dataset.status === "finished";
}

function say(text) {
  document.querySelector("[role=alert]").textContent = text;
}
