export function Cart({ t, count, error }) {
  return (
    <main title={t("title")}>
      {/* <aside>{t("sale.banner")}</aside> */}
      <p>{t("cart.items", { count })}</p>
      {error && <p>{t("errors." + error.code)}</p>}
      <button>{t("cart.checkout")}</button>
      <a href="/imprint">{t("imprint")}</a>
    </main>
  );
}
