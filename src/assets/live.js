// Reads the page's list again whenever the server says that it has changed.
const status = document.getElementById("live");

// The id of the list's element, which is also the word for what it lists.
const listed = status.dataset.list;

function showStatus(text, className) {
  status.textContent = text;
  status.className = className;
}

async function readPage() {
  // The page's own address has its filters.
  const response = await fetch(location.href, { signal: AbortSignal.timeout(30000) });
  const page = new DOMParser().parseFromString(await response.text(), "text/html");
  if (!page.getElementById(listed)) throw new Error("The reply was an error or the login page.");
  return page;
}

function showList(page) {
  const list = page.getElementById(listed);
  const shown = document.getElementById(listed);
  const seen = new Set([...shown.querySelectorAll("tr")].map((row) => row.innerHTML));
  for (const row of list.querySelectorAll("tr")) {
    if (!seen.has(row.innerHTML)) row.className = "new";
  }

  shown.replaceWith(list);
}

// The "Acknowledge all" form is changed in place, so that its note keeps its text and the focus.
// It's kept here while there's nothing to acknowledge, and comes back with that note.
const formId = "acknowledge-all";
let form = document.getElementById(formId);

function showForm(page) {
  const fresh = page.getElementById(formId);
  if (!fresh) {
    form?.remove();
    return;
  }

  form ??= fresh;
  form.elements.seen.value = fresh.elements.seen.value;
  form.querySelector("button").textContent = fresh.querySelector("button").textContent;
  if (!document.contains(form)) document.getElementById(listed).before(form);
}

function connect() {
  const source = new EventSource(status.dataset.stream);
  let isOpen = true;
  let isStale = false;
  let isReading = false;

  // EventSource gives up for good after an error response, such as a proxy's during a restart.
  function reconnect() {
    if (!isOpen) return;
    isOpen = false;
    source.close();
    showStatus(`Not connected, so ${listed} may be missing. If this lasts, reload the page.`, "bad");
    setTimeout(connect, 3000);
  }

  // One read runs at a time. Events that come meanwhile lead to one more.
  async function catchUp() {
    isStale = true;
    if (isReading) return;
    isReading = true;
    while (isOpen && isStale) {
      isStale = false;
      const page = await readPage();

      // A later connection may have shown a newer list by now.
      if (!isOpen) return;
      showList(page);
      showForm(page);
      showStatus(`Live: new ${listed} appear as they arrive.`, "quiet");
    }

    isReading = false;
  }

  source.onerror = reconnect;
  source.addEventListener("changed", () => catchUp().catch(reconnect));
}

connect();
